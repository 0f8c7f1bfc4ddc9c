// Bulk edits that are made at the same time.
import server/scenarios
import /src/main { output_of }

with scenarios

test "a concurrent rename doesn't cancel a bulk edit of another field" {
  text = """
    nodes ann bo
    ann: bulk set place=Mumbai where place=Bombay
    bo: enter coin place=Bombay
    bo: bulk set coast=west where place=Bombay
    wait 20
    show
    trace ann bo/coin coast
    """
  expect output_of(text) == """
    catalog at ann, bo (3 operations)
    record   place   coast
    bo/coin  Mumbai  west

    trace at ann
    bo/coin coast = "west"
        bo#1  entered ""
      * bo#2  bulk set coast="west" where place="Bombay"
                gave "west"
    """
}

test "concurrent moves between two shelves swap them" {
  text = """
    nodes ann bo
    ann: enter vase shelf=A
    ann: enter jar shelf=B
    wait 20
    ann: bulk set shelf=B where shelf=A
    bo: bulk set shelf=A where shelf=B
    wait 20
    show
    trace bo ann/vase
    """
  expect output_of(text) == """
    catalog at ann, bo (4 operations)
    record    shelf
    ann/vase  B
    ann/jar   A

    trace at bo
    ann/vase shelf = "B"
        ann#1  entered "A"
      * ann#3  bulk set shelf="B" where shelf="A"
                 gave "B"
        bo#1   bulk set shelf="A" where shelf="B"
                 no match: shelf was "A"
    """
}

test "a condition counts a replacement that its author saw work, though a rival forestalled it" {
  text = """
    nodes ann bo cy
    ann: bulk set place=Mumbai where place=Bombay
    bo: bulk replace Bombay with Bombaim in place
    bo: bulk set coast=west where place=Bombaim
    cy: enter coin place=Bombay
    cy: enter jar place=Bombay
    cy: correct cy/jar place=Poona
    wait 40
    show
    trace cy cy/coin place
    """
  expect output_of(text) == """
    catalog at ann, bo, cy (6 operations)
    record   place   coast
    cy/coin  Mumbai  west
    cy/jar   Poona

    trace at cy
    cy/coin place = "Mumbai"
        cy#1   entered "Bombay"
      * ann#1  bulk set place="Mumbai" where place="Bombay"
                 gave "Mumbai", though ann hadn't seen this record
        bo#1   bulk replace "Bombay" with "Bombaim" in place
                 no match: place was "Mumbai"
    """
}

test "the later of two concurrent sets stands, and two replacements both take effect" {
  text = """
    nodes ann bo
    ann: enter vase place=Bombay title="Siam and Ceylon"
    wait 20
    ann: bulk set place=Mumbai where place=Bombay
    ann: bulk replace Siam with Thailand in title
    bo: bulk set place=Bombaim where place=Bombay
    bo: bulk replace Ceylon with "Sri Lanka" in title where title~Siam
    wait 20
    trace ann
    """
  expect output_of(text) == """
    trace at ann
    ann/vase place = "Bombaim"
        ann#1  entered "Bombay"
        ann#2  bulk set place="Mumbai" where place="Bombay"
                 gave "Mumbai"
      * bo#1   bulk set place="Bombaim" where place="Bombay"
                 gave "Bombaim"
    ann/vase title = "Thailand and Sri Lanka"
        ann#1  entered "Siam and Ceylon"
        ann#3  bulk replace "Siam" with "Thailand" in title
                 gave "Thailand and Ceylon"
      * bo#2   bulk replace "Ceylon" with "Sri Lanka" in title where title~"Siam"
                 gave "Thailand and Sri Lanka"
    """
}

test "concurrent replacements both take effect, and the same one doesn't repeat" {
  text = """
    nodes a b c
    a: bulk replace York with "New York" in route
    b: bulk replace York with "New York" in route
    b: bulk replace Siam with Thailand in route
    c: enter x route="Siam to York"
    settle
    show
    """
  expect output_of(text).ends_with("c/x     Thailand to New York")
}

test "two concurrent replacements both act, even if they're the same" {
  text = """
    nodes a b
    a: enter x price=1000
    settle
    a: bulk replace 00 with 0 in price where price=1000
    b: bulk replace 00 with 0 in price where price=1000
    settle
    show
    """
  expect output_of(text).ends_with("a/x     10")
}

test "a current name is left alone where it overlaps itself" {
  text = """
    nodes a b
    a: enter x title="George I and George III" code=baab
    a: bulk replace I with II in title
    a: bulk replace ab with bab in code
    b: bulk replace ab with bab in code
    settle
    show
    """
  expect output_of(text).ends_with("a/x     George II and George III  babab")
}

test "a lengthening replacement that's made twice acts once, and any other acts twice" {
  text = """
    nodes ann bo
    ann: enter map place="York and New York" title="George I and George III" price=1000
    wait 20
    ann: bulk replace York with "New York" in place
    bo: bulk replace York with "New York" in place
    ann: bulk replace I with II in title
    ann: bulk replace 00 with 0 in price where price=1000
    bo: bulk replace 00 with 0 in price where price=1000
    wait 20
    show
    trace bo ann/map place
    """
  expect output_of(text) == """
    catalog at ann, bo (6 operations)
    record   place                  title                     price
    ann/map  New York and New York  George II and George III  10

    trace at bo
    ann/map place = "New York and New York"
        ann#1  entered "York and New York"
      * ann#2  bulk replace "York" with "New York" in place
                 gave "New York and New York"
        bo#1   bulk replace "York" with "New York" in place
                 no match: place was "New York and New York"
    """
}
