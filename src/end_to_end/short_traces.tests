// What `why` lists, and what it only counts.
import server/scenarios
import /src/main { output_of }

with scenarios

test "a short trace counts the edits that don't match, and the full one lists them" {
  text = """
    nodes ann bo
    offline bo
    bo: enter coin title=Rupee place=Bombay
    ann: bulk set place=Chennai where place=Madras
    ann: bulk set place=Mumbai where place=Bombay
    ann: bulk set place=Kolkata where place=Calcutta
    ann: bulk replace Siam with Thailand in place
    online bo
    wait 20
    why ann bo/coin place
    trace ann bo/coin place
    """
  expect output_of(text) == """
    short trace at ann
    bo/coin place = "Mumbai"
        bo#1   entered "Bombay"
      * ann#2  bulk set place="Mumbai" where place="Bombay"
                 gave "Mumbai", though ann hadn't seen this record
        and 3 more that changed nothing

    trace at ann
    bo/coin place = "Mumbai"
        bo#1   entered "Bombay"
        ann#1  bulk set place="Chennai" where place="Madras"
                 no match: place was "Bombay"
      * ann#2  bulk set place="Mumbai" where place="Bombay"
                 gave "Mumbai", though ann hadn't seen this record
        ann#3  bulk set place="Kolkata" where place="Calcutta"
                 no match: place was "Mumbai"
        ann#4  bulk replace "Siam" with "Thailand" in place
                 no match: place was "Mumbai"
    """
}

test "a short trace leaves out a write of the same text, but not a change that was overwritten" {
  text = """
    nodes ann
    ann: enter jar place=Bombay
    ann: bulk set place=Bombay where place~Bom
    ann: bulk replace Bombay with Mumbai in place
    ann: correct ann/jar place=Mumbai
    ann: correct ann/jar place=Poona
    ann: bulk replace Goa with Panaji in place
    ann: bulk set place=Bombay where place=Poona
    why ann ann/jar place
    """
  expect output_of(text) == """
    short trace at ann
    ann/jar place = "Bombay"
        ann#1  entered "Bombay"
        ann#3  bulk replace "Bombay" with "Mumbai" in place
                 gave "Mumbai"
        ann#5  corrected by hand to "Poona"
      * ann#7  bulk set place="Bombay" where place="Poona"
                 gave "Bombay"
        and 3 more that changed nothing
    """
}

test "a short trace lists rival corrections, and counts the edits that were skipped" {
  text = """
    nodes ann bo cy
    ann: enter jar place=Bombay
    wait 20
    offline bo cy
    ann: bulk set place=Mumbai where place=Bombay
    bo: correct ann/jar place=Poona
    cy: correct ann/jar place=Pune
    online bo cy
    wait 20
    cy: enter map place=Bombay
    wait 20
    why bo
    """
  expect output_of(text) == """
    short trace at bo
    ann/jar place = "Pune"
        ann#1  entered "Bombay"
        bo#1   corrected by hand to "Poona"
      * cy#1   corrected by hand to "Pune", over the concurrent bo#1
        and 1 more that changed nothing
    cy/map place = "Bombay"
      * cy#2  entered "Bombay"
        and 1 more that changed nothing
    """
}

test "a row of a short trace may name a correction that's left out" {
  text = """
    nodes ann bo
    ann: enter jar place=Goa
    wait 20
    ann: correct ann/jar place=Goa
    bo: correct ann/jar place=Poona
    wait 20
    why ann
    """
  expect output_of(text) == """
    short trace at ann
    ann/jar place = "Poona"
        ann#1  entered "Goa"
      * bo#1   corrected by hand to "Poona", over the concurrent ann#2
        and 1 more that changed nothing
    """
}

test "a short trace counts an undone edit, on a node that holds the undo" {
  text = """
    nodes ann bo
    ann: enter cat title="Siamese cat"
    ann: bulk replace Siam with Thailand in title
    ann: bulk replace cat with kitten in title
    wait 20
    offline bo
    ann: undo ann#2
    why ann
    why bo
    """
  expect output_of(text) == """
    short trace at ann
    ann/cat title = "Siamese kitten"
        ann#1  entered "Siamese cat"
      * ann#3  bulk replace "cat" with "kitten" in title
                 gave "Siamese kitten"
        and 1 more that changed nothing

    short trace at bo
    ann/cat title = "Thailandese kitten"
        ann#1  entered "Siamese cat"
        ann#2  bulk replace "Siam" with "Thailand" in title
                 gave "Thailandese cat"
      * ann#3  bulk replace "cat" with "kitten" in title
                 gave "Thailandese kitten"
    """
}

test "a short trace keeps the starred row, even if it found the text already so" {
  text = """
    nodes ann
    ann: enter jar place=Bombay title=Jar
    ann: bulk set place=Mumbai
    ann: correct ann/jar place=Mumbai
    ann: correct ann/jar title=Jar
    ann: bulk set title=Jar
    why ann
    """
  expect output_of(text) == """
    short trace at ann
    ann/jar place = "Mumbai"
        ann#1  entered "Bombay"
        ann#2  bulk set place="Mumbai"
                 gave "Mumbai"
      * ann#3  corrected by hand to "Mumbai"
    ann/jar title = "Jar"
        ann#1  entered "Jar"
      * ann#5  bulk set title="Jar"
                 gave "Jar"
        and 1 more that changed nothing
    """
}

test "why lists the second of two concurrent renames, for its star" {
  text = """
    nodes ann bo
    ann: enter vase place=Bombay
    wait 20
    ann: bulk set place=Chennai where place=Madras
    ann: bulk set place=Mumbai where place=Bombay
    bo: bulk set place=Kolkata where place=Calcutta
    bo: bulk set place=Mumbai where place=Bombay
    wait 20
    why ann
    """
  expect output_of(text) == """
    short trace at ann
    ann/vase place = "Mumbai"
        ann#1  entered "Bombay"
        ann#3  bulk set place="Mumbai" where place="Bombay"
                 gave "Mumbai"
      * bo#2   bulk set place="Mumbai" where place="Bombay"
                 gave "Mumbai"
        and 2 more that changed nothing
    """
}

test "a short trace covers every field, and aligns just the rows that it lists" {
  text = """
    nodes bo annabel
    bo: enter vase title="Blue vase" place=Goa
    bo: enter cat title="Siam cat" place=Bangkok
    wait 20
    annabel: bulk set place=Mumbai where place=Bombay
    annabel: bulk replace Siam with Thai in title
    wait 20
    why bo
    why annabel bo/vase
    """
  expect output_of(text) == """
    short trace at bo
    bo/vase title = "Blue vase"
      * bo#1  entered "Blue vase"
        and 1 more that changed nothing
    bo/vase place = "Goa"
      * bo#1  entered "Goa"
        and 1 more that changed nothing
    bo/cat title = "Thai cat"
        bo#2       entered "Siam cat"
      * annabel#2  bulk replace "Siam" with "Thai" in title
                     gave "Thai cat"
    bo/cat place = "Bangkok"
      * bo#2  entered "Bangkok"
        and 1 more that changed nothing

    short trace at annabel
    bo/vase title = "Blue vase"
      * bo#1  entered "Blue vase"
        and 1 more that changed nothing
    bo/vase place = "Goa"
      * bo#1  entered "Goa"
        and 1 more that changed nothing
    """
}

test "a short trace covers a field that a bulk edit added, or a missing one that's named" {
  text = """
    nodes ann bo
    ann: enter vase place=Mumbai
    ann: bulk set coast=east where place=Chennai
    ann: bulk set coast=west where place=Mumbai
    ann: bulk set era=colonial where place=Bombay
    why ann ann/vase
    why ann ann/vase era
    why bo
    show ann
    """
  expect output_of(text) == """
    short trace at ann
    ann/vase place = "Mumbai"
      * ann#1  entered "Mumbai"
    ann/vase coast = "west"
        ann#1  entered ""
      * ann#3  bulk set coast="west" where place="Mumbai"
                 gave "west"
        and 1 more that changed nothing

    short trace at ann
    ann/vase era = ""
      * ann#1  entered ""
        and 1 more that changed nothing

    short trace at bo

    catalog at ann (4 operations)
    record    place   coast
    ann/vase  Mumbai  west
    """
}

test "a short trace's count has commas from 1,000 up" {
  (count, printed) = each((999, "999"), (1000, "1,000"))
  edits = "a: bulk set t=2 where t=1\n".repeat(count)
  expect output_of("nodes a\na: enter x t=0\n{edits}why a") == """
    short trace at a
    a/x t = "0"
      * a#1  entered "0"
        and {printed} more that changed nothing
    """
}
