// Reads the script that drives a simulation. README.md describes its lines.
//
// Each name and text is composed (NFC) once it has been cut from its word. Any sooner, an escape
// could still hide an accent, and a text's first character could merge with the = before it.
import unicode { nfc }
import ./bulk { BulkEdit, Change, Comparison, Test }
import ./network { NetworkFaults, Percent }
import ./operation { Action, Correction, Entry, FieldText, NodeId, OperationName, RecordName }
import ./spelling { Line, Mistake }
import ./trace { Form }

pub data Script { nodes: List<Text>, steps: List<Step> }
pub data Step { line_number: Size, command: Command }

pub type Command =
  | perform(NodeId, Action)
  | enter_many(NodeId, Entry, count: u32)
  | faults(NetworkFaults, crash_rate: Percent)
  | offline(List<NodeId>)
  | partition(List<NodeId>)
  | online(List<NodeId>)
  | crash(NodeId)
  | crash_after(NodeId, writes: u32)
  | restart(NodeId)
  | wait(ticks: u32)
  | settle
  | show(NodeId?)
  | trace(Form, NodeId, RecordName?, field: Text?)
  | edits(NodeId, OperationName?)

pub data ScriptError { line_number: Size, message: Text }

pub fn parse(text: Str) -> Script {
  var script = Script { nodes: [], steps: [] }
  for index, line in text.lines() {
    script.add_line(index + 1, Line(line)) catch mistake {
      fail ScriptError { line_number: index + 1, message: nfc(mistake.message) }
    }
  }

  script
}

fn Script.add_line(edit self, line_number: Size, line: Line) {
  words = line.words
  if words.is_empty() { return }
  if line.has_comment and writes_text(words) {
    mend = "quote the text that has the #, or give the comment its own line"
    fail Mistake { message: "this line can't end in a comment: {mend}" }
  }

  if @nodes.is_empty() {
    @nodes = parse_node_names(words)
  } else {
    command = @parse_command(words)
    for word in typed_condition(line, command) { spelling.refuse_second_sign(word) }
    @steps.push(Step { line_number, command })
  }
}

fn writes_text(words: [Text]) -> Bool {
  words is [node, "enter" | "correct" | "bulk", ..] and node.ends_with(":")
}

// A condition ends its line, and has a `where` or an `and` before each test.
fn typed_condition(line: Line, command: Command) -> [Str] {
  test_count = if command is :perform(_, :bulk(bulk)) { bulk.condition.size } else { 0 }
  line.typed.last_items(2 * test_count)
}

fn expected(form: Str) -> Mistake { Mistake { message: "expected {form}" } }

fn parse_node_names(words: [Text]) -> List<Text> {
  ["nodes", _, ..] = words else fail expected("the script to begin with: nodes NAME...")
  var names = List<Text>()
  for word in words[1..] {
    name = parse_name(word)
    if names.has(name) { fail Mistake { message: "two nodes are called {name}" } }
    names.push(name)
  }

  names
}

fn Script.parse_command(self, words: [Text]) -> Command {
  if words[0].strip_suffix(":") is some(node) { return @parse_action(@node(node), words[1..]) }
  match words {
    ["faults", ..] => parse_faults(words[1..])
    ["offline", _, ..] => :offline(words[1..].map(word => @node(word)))
    ["partition", _, ..] => :partition(words[1..].map(word => @node(word)))
    ["online", _, ..] => :online(words[1..].map(word => @node(word)))
    ["crash", node] => :crash(@node(node))
    ["crash", node, "after", writes] => :crash_after(@node(node), parse_count(writes))
    ["restart", node] => :restart(@node(node))
    ["wait", ticks] => :wait(parse_count(ticks))
    ["settle"] => :settle
    ["show"] => :show(none)
    ["show", node] => :show(@node(node))
    ["trace", ..] => @parse_trace(:full, words)
    ["why", ..] => @parse_trace(:short, words)
    ["edits", node] => :edits(@node(node), none)
    ["edits", node, name] => :edits(@node(node), @operation_name(name))
    else => fail expected(form_of_command(words[0]))
  }
}

fn Script.parse_trace(self, form: Form, words: [Text]) -> Command {
  match words {
    [_, node] => :trace(form, @node(node), none, none)
    [_, node, record] => :trace(form, @node(node), @record_name(record), none)
    [_, node, record, field] =>
      :trace(form, @node(node), @record_name(record), parse_field_name(field, field))
    else => fail expected(form_of_command(words[0]))
  }
}

fn form_of_command(word: Str) -> Text {
  match word {
    "offline" | "partition" | "online" => "{word} NODE..."
    "crash" => "crash NODE [after WRITES]"
    "restart" => "restart NODE"
    "wait" => "wait TICKS"
    "settle" => "settle alone"
    "show" => "show [NODE]"
    "trace" | "why" => "{word} NODE [NODE/LABEL [FIELD]]"
    "edits" => "edits NODE [NODE#NUMBER]"
    else => "NODE: or faults, offline, partition, online, crash, restart, wait, settle, show, trace, why, edits"
  }
}

fn Script.parse_action(self, node: NodeId, words: [Text]) -> Command {
  match words {
    ["enter", label, ..] => {
      (stem, count) = label.cut('*')
      entry = Entry { label: parse_name(stem), fields: parse_fields(words[2..]) }
      digits = count else return :perform(node, :enter(entry))
      :enter_many(node, entry, parse_count(digits))
    }
    ["correct", record, assignment] => {
      FieldText { field, text } = parse_assignment(assignment)
      :perform(node, :correct(Correction { record: @record_name(record), field, text }))
    }
    ["bulk", ..] => :perform(node, :bulk(parse_bulk_edit(words[1..])))
    ["undo", name] => :perform(node, :undo(@operation_name(name)))
    ["undo", ..] => fail expected("undo NODE#NUMBER")
    else => fail expected("enter LABEL FIELD=TEXT..., correct NODE/LABEL FIELD=TEXT, bulk, or undo")
  }
}

fn parse_bulk_edit(words: [Text]) -> BulkEdit {
  match words {
    ["set", assignment, ..] => {
      FieldText { field, text } = parse_assignment(assignment)
      BulkEdit { condition: parse_condition(words[2..]), field, change: :set(text) }
    }
    ["replace", outdated, "with", current, "in", field, ..] => {
      if outdated.is_empty() { fail expected("some text to replace") }
      change = Change.replace(nfc(outdated), nfc(current))
      condition = parse_condition(words[6..])
      BulkEdit { condition, field: parse_field_name(field, field), change }
    }
    else => fail expected("bulk set FIELD=TEXT, or bulk replace TEXT with TEXT in FIELD")
  }
}

fn parse_condition(words: [Text]) -> List<Test> {
  var tests = List<Test>()
  for pair in words.chunks(2) {
    keyword = if tests.is_empty() { "where" } else { "and" }
    if pair.size < 2 or pair[0] != keyword { fail expected("the line to end, or: {keyword} TEST") }
    tests.push(parse_test(pair[1]))
  }

  tests
}

// The first symbol ends the field's name, so the text may contain either.
fn parse_test(word: Str) -> Test {
  for comparison in Comparison.all {
    if word.cut_text(comparison.symbol) is (field, some(text)) and is_name(field) {
      return Test { field: parse_field_name(field, word), comparison, text: nfc(text) }
    }
  }

  fail expected("FIELD=TEXT or FIELD~TEXT, but found '{word}'")
}

fn parse_fields(words: [Text]) -> List<FieldText> {
  var names = Set<Text>()
  fields = words.map(word => parse_assignment(word))
  for each in fields {
    if not names.add(each.field) { fail Mistake { message: "{each.field} is given twice" } }
  }

  fields
}

fn parse_assignment(word: Str) -> FieldText {
  (field, some(text)) = word.cut('=') else fail expected("NAME=VALUE, but found '{word}'")
  FieldText { field: parse_field_name(field, word), text: nfc(text) }
}

// A fault that isn't named is turned off.
fn parse_faults(words: [Text]) -> Command {
  var faults = NetworkFaults {}, crash_rate: Percent = 0
  for setting in parse_fields(words) {
    match setting.field {
      "loss" => faults.loss = parse_percent(setting.text)
      "duplicate" => faults.duplicate = parse_percent(setting.text)
      "delay" => faults.delay = parse_count(setting.text)
      "crash" => crash_rate = parse_percent(setting.text)
      else => fail expected("loss, duplicate, delay or crash, but found '{setting.field}'")
    }
  }

  :faults(faults, crash_rate)
}

fn parse_percent(word: Str) -> Percent {
  if word.parse_digits(10) is some(number) and Percent.of(number) is some(percent) {
    return percent
  }

  fail expected("a percentage from 0 to 99, but found '{word}'")
}

fn parse_count(word: Str) -> u32 {
  if word.parse_digits(10) is some(number) and u32.of(number) is some(count) { return count }
  fail expected("a number from 0 to {u32.max_value()}, but found '{word}'")
}

fn Script.node(self, name: Str) -> NodeId {
  @nodes.find(nfc(name)) else fail Mistake { message: "no node is called '{name}'" }
}

fn Script.record_name(self, word: Str) -> RecordName {
  (author, some(label)) = word.cut('/') else fail expected("NODE/LABEL, but found '{word}'")
  RecordName { author: @node(author), label: parse_name(label) }
}

// A node's name may have a `#` of its own.
fn Script.operation_name(self, word: Str) -> OperationName {
  if word.cut_last('#') is (node, some(digits))
      and @nodes.find(nfc(node)) is some(author)
      and digits.parse_digits(10) is some(number)
      and number >= 1 {
    return OperationName { author, number }
  }

  fail expected("a node's name, # and a number from 1, but found '{word}'")
}

// Without this rule, `place!=` and `year<=1950` would test fields called `place!` and `year<`.
// `word` is the whole word that the name is part of.
fn parse_field_name(name: Str, word: Str) -> Text {
  if nfc(name).bytes.any(byte => byte is '!' | '<' | '>') {
    fail expected("a name with no !, < or >, but found '{word}'")
  }

  parse_name(name)
}

fn parse_name(word: Str) -> Text {
  if not is_name(word) {
    fail expected("a name with no spaces or =~/:*, but found '{word}'")
  }

  nfc(word)
}

fn is_name(word: Str) -> Bool {
  not word.is_empty() and word.char_list().all(c => {
    not (c.is_space() or c.is_unsafe_to_print() or c is '=' | '~' | '/' | ':' | '*')
  })
}
