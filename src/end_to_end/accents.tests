// Names and texts whose accents were typed in different ways.
import random
import server/scenarios { CommandResult, run_command }
import /src/main { output_of, refused, run_script, with_tool }

with scenarios

test "a bulk edit reaches a record whose accent was typed separately" {
  text = """
    nodes ann bo
    offline bo
    bo: enter jar place=Bogota\u{301}
    ann: enter vase place=Bogotá
    ann: enter cup place=Bogota
    ann: bulk set country=Colombia where place=Bogotá
    ann: bulk replace Bogota with Bacata\u{301} in place
    online bo
    wait 20
    show
    trace ann bo/jar
    """
  expect output_of(text) == """
    catalog at ann, bo (5 operations)
    record    place   country
    ann/vase  Bogotá  Colombia
    ann/cup   Bacatá
    bo/jar    Bogotá  Colombia

    trace at ann
    bo/jar place = "Bogotá"
      * bo#1   entered "Bogotá"
        ann#4  bulk replace "Bogota" with "Bacatá" in place
                 no match: place was "Bogotá"
    bo/jar country = "Colombia"
        bo#1   entered ""
      * ann#3  bulk set country="Colombia" where place="Bogotá"
                 gave "Colombia", though ann hadn't seen this record
    """
}

// Each % is an accented letter. They're in every kind of name and text that a script has.
const accented = """
  nodes '%a' '%b'
  '%a:' enter '%' '%=%' 't=x%y'
  '%b:' enter '%*2' '%=%' 't=%'
  offline '%a'
  partition '%b'
  online '%a' '%b'
  crash '%a' after 9
  crash '%a'
  restart '%a'
  settle
  '%b:' correct '%a/%' '%=%%'
  '%a:' bulk set '%2=%' where '%=%' and 't~%'
  '%a:' bulk replace '%' with '(%)' in '%'
  '%b:' bulk set 't=%'
  '%b:' undo '%b#4'
  settle
  show '%a'
  trace '%a' '%a/%' '%'
  why '%b' '%b/%-1'
  edits '%b' '%a#3'
  """

test "a script prints the same, even in an error, however each accent is typed" (seed: u64) {
  (ending, exit_code) = each(
    ("", 0),
    ("show '%c'", 1),
    ("wait '%'", 1),
    ("'%a:' enter '%'", 1),
    ("'%a:' enter x '%=' '%='", 1),
  )
  template = "{accented}\n{ending}"
  ways: List<Text> = [
    "ệ",
    "ê\u{323}",
    "ẹ\u{302}",
    "e\u{323}\u{302}",
    "e\u{302}\u{323}",
    `\xc3\xaa\xcc\xa3`,
  ]
  var rng = random.new(seed), typed = ""
  for c in template.replace(" '", " $'").replace("\n'", "\n$'").chars {
    if c == '%' { typed.add(ways[rng.below(ways.size)]) } else { typed.push_char(c) }
  }

  with_tool(() => {
    composed = run_command("", input: template.replace("%", "ệ"))
    expect composed.exit_code == exit_code and (composed.stdout + composed.stderr).contains("ệ")
    expect run_command("", input: typed) == composed
  })
}

test "a node, a label and a field are each one name, however their accents are typed" {
  text = """
    nodes José
    Jose\u{301}: enter cafe\u{301} anne\u{301}e=1900
    José: correct Jose\u{301}/café année=1901
    Jose\u{301}: bulk replace 19 with 18 in anne\u{301}e where anne\u{301}e~19
    edits Jose\u{301} Jose\u{301}#3
    why Jose\u{301} José/cafe\u{301} anne\u{301}e
    José: enter café
    """
  printed = """
    edits at José
    José#3  bulk replace "19" with "18" in année where année~"19"
              undoing it would change 1 record
    record     now     if undone
    José/café  "1801"  "1901"

    short trace at José
    José/café année = "1801"
        José#1  entered "1900"
        José#2  corrected by hand to "1901"
      * José#3  bulk replace "19" with "18" in année where année~"19"
                  gave "1801"
    """
  expect run_script(text)
    == CommandResult { ..refused("line 7: José/café already exists"), stdout: "{printed}\n\n" }
}
