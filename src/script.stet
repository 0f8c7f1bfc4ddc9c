// Reads the script that drives a simulation. README.md describes its lines.
import ./bulk { BulkEdit, Change, Comparison, Test }
import ./network { NetworkFaults, Percent }
import ./operation { Action, Correction, Entry, FieldText, NodeId, OperationName, RecordName }
import ./spelling { Line, Mistake }
import ./trace { Form }
import ./word { Word }

pub data Script { nodes: List<Text>, steps: List<Step> }
pub data Step { line_number: Size, command: Command }

pub type Command =
  | perform(NodeId, Action)
  | enter_many(NodeId, Entry, count: u32)
  | faults(NetworkFaults, crash_rate: Percent)
  | offline(List<NodeId>)
  | partition(List<NodeId>)
  | online(List<NodeId>)
  | crash(NodeId)
  | crash_after(NodeId, writes: u32)
  | restart(NodeId)
  | wait(ticks: u32)
  | settle
  | show(NodeId?)
  | trace(Form, NodeId, RecordName?, field: Text?)
  | edits(NodeId, OperationName?)

pub data ScriptError { line_number: Size, message: Text }

// The word that follows `NODE:`. A line that writes text can't end in a comment.
table Verb | writes_text: Bool {
  enter    | true
  correct  | true
  bulk     | true
  undo     | false
}

// A line that begins with `NODE:`, whose verb may be missing or unknown.
data ActionLine { node: Word, verb: Verb?, operands: [Word] }

// A test, and the word that it was read from.
data TypedTest { test: Test, word: read Word }

pub fn parse(text: Str) -> Script {
  var script = Script { nodes: [], steps: [] }
  for index, line in text.lines() {
    script.add_line(index + 1, Line(line)) catch mistake {
      fail ScriptError { line_number: index + 1, message: mistake.message }
    }
  }

  script
}

fn Script.add_line(edit self, line_number: Size, line: Line) {
  words = line.words
  if words.is_empty() { return }
  action = as_action(words)
  if action?.verb is some(verb) and verb.writes_text { line.refuse_comment() }
  if @nodes.is_empty() {
    @nodes = parse_node_names(words)
  } else if action is some(found) {
    @steps.push(Step { line_number, command: @parse_action(found) })
  } else {
    @steps.push(Step { line_number, command: @parse_command(words[0].text(), words[1..]) })
  }
}

fn as_action(words: [Word]) -> ActionLine? {
  node = try words[0].strip_suffix(":")
  verb = words.get(1) else return ActionLine { node, verb: none, operands: [] }
  ActionLine { node, verb: Verb.from_name(verb.text()), operands: words[2..] }
}

fn expected(form: Str) -> Mistake { Mistake("expected {form}") }

fn parse_node_names(words: [Word]) -> List<Text> {
  if words.size < 2 or not words[0].is_keyword("nodes") {
    fail expected("the script to begin with: nodes NAME...")
  }

  var names = List<Text>()
  for word in words[1..] {
    name = parse_name(word)
    if names.has(name) { fail Mistake("two nodes are called {name}") }
    names.push(name)
  }

  names
}

fn Script.parse_command(self, name: Str, operands: [Word]) -> Command {
  match (name, operands) {
    ("faults", _) => parse_faults(operands)
    ("offline", [_, ..]) => :offline(operands.map(word => @node(word)))
    ("partition", [_, ..]) => :partition(operands.map(word => @node(word)))
    ("online", [_, ..]) => :online(operands.map(word => @node(word)))
    ("crash", [node]) => :crash(@node(node))
    ("crash", [node, after, writes]) if after.is_keyword("after") =>
      :crash_after(@node(node), parse_count(writes.text()))
    ("restart", [node]) => :restart(@node(node))
    ("wait", [ticks]) => :wait(parse_count(ticks.text()))
    ("settle", []) => :settle
    ("show", []) => :show(none)
    ("show", [node]) => :show(@node(node))
    ("trace", _) => @parse_trace(:full, name, operands)
    ("why", _) => @parse_trace(:short, name, operands)
    ("edits", [node]) => :edits(@node(node), none)
    ("edits", [node, operation]) => :edits(@node(node), @operation_name(operation))
    else => fail expected(form_of_command(name))
  }
}

fn Script.parse_trace(self, form: Form, name: Str, operands: [Word]) -> Command {
  match operands {
    [node] => :trace(form, @node(node), none, none)
    [node, record] => :trace(form, @node(node), @record_name(record), none)
    [node, record, field] =>
      :trace(form, @node(node), @record_name(record), parse_field_name(field))
    else => fail expected(form_of_command(name))
  }
}

fn form_of_command(word: Str) -> Text {
  match word {
    "offline" | "partition" | "online" => "{word} NODE..."
    "crash" => "crash NODE [after WRITES]"
    "restart" => "restart NODE"
    "wait" => "wait TICKS"
    "settle" => "settle alone"
    "show" => "show [NODE]"
    "trace" | "why" => "{word} NODE [NODE/LABEL [FIELD]]"
    "edits" => "edits NODE [NODE#NUMBER]"
    else => "NODE: or faults, offline, partition, online, crash, restart, wait, settle, show, trace, why, edits"
  }
}

fn Script.parse_action(self, line: ActionLine) -> Command {
  node = @node(line.node)
  match (line.verb, line.operands) {
    (some(:enter), [label, ..]) => parse_entry(node, label, line.operands[1..])
    (some(:correct), [record, assignment]) => {
      FieldText { field, text } = parse_assignment(assignment)
      :perform(node, :correct(Correction { record: @record_name(record), field, text }))
    }
    (some(:bulk), _) => :perform(node, :bulk(parse_bulk_edit(line.operands)))
    (some(:undo), [name]) => :perform(node, :undo(@operation_name(name)))
    (some(:undo), _) => fail expected("undo NODE#NUMBER")
    else => fail expected("enter LABEL FIELD=TEXT..., correct NODE/LABEL FIELD=TEXT, bulk, or undo")
  }
}

fn parse_entry(node: NodeId, label: Word, fields: [Word]) -> Command {
  if label.cut("*") is some((stem, count)) {
    entry = Entry { label: parse_name(stem), fields: parse_fields(fields) }
    return :enter_many(node, entry, parse_count(count.text()))
  }

  :perform(node, :enter(Entry { label: parse_name(label), fields: parse_fields(fields) }))
}

fn parse_bulk_edit(words: [Word]) -> BulkEdit {
  match words {
    [kind, assignment, ..] if kind.is_keyword("set") => {
      FieldText { field, text } = parse_assignment(assignment)
      bulk_edit_of(parse_condition(words[2..]), field, :set(text))
    }
    [kind, outdated, with_word, current, in_word, field, ..]
        if kind.is_keyword("replace")
          and with_word.is_keyword("with")
          and in_word.is_keyword("in") => {
      change = Change.replace(outdated.text(), current.text())
      if change is :replace("", _) { fail expected("some text to replace") }
      bulk_edit_of(parse_condition(words[6..]), parse_field_name(field), change)
    }
    else => fail expected("bulk set FIELD=TEXT, or bulk replace TEXT with TEXT in FIELD")
  }
}

// A second sign is only reported once the rest of the line has been found right.
fn bulk_edit_of(tests: [TypedTest], take field: Text, take change: Change) -> BulkEdit {
  for each in tests { spelling.refuse_second_sign(each.word) }
  BulkEdit { condition: tests.map(each => each.test), field, change }
}

fn parse_condition(words: [Word]) -> List<TypedTest> {
  var tests = List<TypedTest>()
  for pair in words.chunks(2) {
    keyword = if tests.is_empty() { "where" } else { "and" }
    if pair.size < 2 or not pair[0].is_keyword(keyword) {
      fail expected("the line to end, or: {keyword} TEST")
    }

    tests.push(TypedTest { test: parse_test(pair[1]), word: pair[1] })
  }

  tests
}

// The first symbol ends the field's name, so the text may contain either.
fn parse_test(word: Word) -> Test {
  for comparison in Comparison.all {
    if word.cut(comparison.symbol) is some((field, value)) and field.is_name() {
      return Test { field: parse_field_name(field), comparison, text: value.text() }
    }
  }

  fail expected("FIELD=TEXT or FIELD~TEXT, but found '{word.text()}'")
}

fn parse_fields(words: [Word]) -> List<FieldText> {
  var names = Set<Text>()
  fields = words.map(word => parse_assignment(word))
  for each in fields {
    if not names.add(each.field) { fail Mistake("{each.field} is given twice") }
  }

  fields
}

fn parse_assignment(word: Word) -> FieldText {
  (field, value) = word.cut("=") else fail expected("NAME=VALUE, but found '{word.text()}'")
  FieldText { field: parse_field_name(field), text: value.text() }
}

// A fault that isn't named is turned off.
fn parse_faults(words: [Word]) -> Command {
  var faults = NetworkFaults {}, crash_rate: Percent = 0
  for setting in parse_fields(words) {
    match setting.field {
      "loss" => faults.loss = parse_percent(setting.text)
      "duplicate" => faults.duplicate = parse_percent(setting.text)
      "delay" => faults.delay = parse_count(setting.text)
      "crash" => crash_rate = parse_percent(setting.text)
      else => fail expected("loss, duplicate, delay or crash, but found '{setting.field}'")
    }
  }

  :faults(faults, crash_rate)
}

fn parse_percent(word: Str) -> Percent {
  if word.parse_digits(10) is some(number) and Percent.of(number) is some(percent) {
    return percent
  }

  fail expected("a percentage from 0 to 99, but found '{word}'")
}

fn parse_count(word: Str) -> u32 {
  if word.parse_digits(10) is some(number) and u32.of(number) is some(count) { return count }
  fail expected("a number from 0 to {u32.max_value()}, but found '{word}'")
}

fn Script.node(self, word: Word) -> NodeId {
  name = word.text()
  @nodes.find(name) else fail Mistake("no node is called '{name}'")
}

fn Script.record_name(self, word: Word) -> RecordName {
  (author, label) = word.cut("/") else fail expected("NODE/LABEL, but found '{word.text()}'")
  RecordName { author: @node(author), label: parse_name(label) }
}

// A node's name may have a `#` of its own.
fn Script.operation_name(self, word: Word) -> OperationName {
  text = word.text()
  if text.cut_last('#') is (node, some(digits))
      and @nodes.find(node) is some(author)
      and digits.parse_digits(10) is some(number)
      and number >= 1 {
    return OperationName { author, number }
  }

  fail expected("a node's name, # and a number from 1, but found '{text}'")
}

// Without this rule, `place!=` and `year<=1950` would test fields called `place!` and `year<`.
fn parse_field_name(name: Word) -> Text {
  text = name.text()
  if text.bytes.any(byte => byte is '!' | '<' | '>') {
    fail expected("a name with no !, < or >, but found '{name.whole_text()}'")
  }

  check_name(name)
  text
}

fn parse_name(word: Word) -> Text {
  check_name(word)
  word.text()
}

fn check_name(word: Word) {
  if not word.is_name() {
    fail expected("a name with no spaces or =~/:*, but found '{word.text()}'")
  }
}
