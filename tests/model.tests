// Compares the editor with a plain model, on a layout so small that most words share their keys.
import numberpad { Button, Dictionary, Editor, Mode }
import random
import ./typing { layout_of }

const keys: List<Text> = [" ", ".'", "ab", "cde", "12", "f34"]

const words: List<Text> = [
  "a", "b", "B", "ad", "be", "b'd", "bC", "Cab", "cab", "dab", "ebb", "Dab", "bead", "af", "bf",
  "1c4a", "3e2b",
]

// The texts that can be opened. No key has a z.
const saved: List<Text> = ["", "Ab 12cd", "b'd. 'za 21", "a''b dE", "1 bad'"]

type Key = Int where 0 <= it <= 5
type Saved = Int where 0 <= it <= 4

type Step =
  | key(Key)
  | hold(Key)
  | next
  | previous
  | accept
  | backspace
  | shift
  | spell
  | switch_mode
  | left
  | right
  | start
  | end
  | wait
  | open(Saved)

// One committed character. `meant` is what it would be with no automatic capital.
data Cell {
  shown: Text,
  meant: Text,
  is_tapped: Bool,
  is_before_spell: Bool = false,
  is_reading: Bool = false,  // It's left out if it's a digit in front of a word.
}

// This isn't shown, and keeps two words apart where nothing else does.
const divider = Cell { shown: "/", meant: "/", is_tapped: false }

data Model {
  cells: List<Cell> = [],
  cursor: Int = 0,  // A position in `cells`, so it can be on either side of a divider.
  learned: List<Text> = [],
  mode: Mode = :predictive,
  is_shifted: Bool = false,
  pressed: List<Int> = [],  // The keys of the predicted word.
  tapping: Int? = none,
  turns: Int = 0,
  has_deleted_letter: Bool = false,  // That was the last change, and the word has gone on unmoved.
  is_mending: Bool = false,          // The word had a letter when this spelling deleted from it.
}

// A press that can still be held, and all that there was before it.
data Press { key: Int, before: Model }

fn keys_of(word: Str) -> List<Int> {
  word.lower_ascii().char_list().filter_map(c => match c {
    'a' | 'b' => some(2)
    'c' | 'd' | 'e' => some(3)
    'f' | '3' | '4' => some(5)
    else => none
  })
}

fn is_letter_or_digit(c: u8) -> Bool { c.is_letter() or c.is_digit() }

fn Cell.is_letter(self) -> Bool { @shown.bytes.all(c => c.is_letter()) }

fn Cell.is_letter_or_digit(self) -> Bool { @shown.bytes.all(is_letter_or_digit) }

fn Cell.is_divider(self) -> Bool { @shown == divider.shown }

fn with_capital(word: Str) -> Text {
  if word != word.lower_ascii() { word } else { word[..1].upper_ascii() + word[1..] }
}

fn text_of(cells: [Cell]) -> Text { cells.map(cell => cell.shown).join("") }

fn has_reading_in_front(cells: [Cell]) -> Bool {
  for cell in cells {
    if cell.is_letter() { break }
    if cell.is_reading and cell.shown is "1" | "2" | "3" | "4" { return true }
  }

  false
}

fn Model.before(self) -> Text { text_of(@cells[..@cursor]).replace("/", "") }

fn Model.after(self) -> Text { text_of(@cells[@cursor..]).replace("/", "") }

fn Model.is_capital(self) -> Bool {
  text = @before()
  last = text.bytes.find_last_where(is_letter_or_digit) else return not @is_shifted
  text[last..].replace("'", "").contains(". ") != @is_shifted
}

fn Model.alternatives(self) -> List<Text> {
  all: List<Text> = if @tapping is some(key) {
    keys[key].char_list().map(c => "{c}")
  } else {
    (words + @learned.reversed()).filter(word => keys_of(word) == @pressed)
  }

  Set.of(all.map(word => if @is_capital() { with_capital(word) } else { word })).keys()
}

// Returns the stand-in without any automatic capital. Learned words all weigh the same.
fn Model.stand_in(self) -> Text {
  heaviest_first = words + @learned.reversed().sorted_by(word => keys_of(word))
  var start = "", covered = 0
  for count in 1..=@pressed.size {
    word = heaviest_first.first_where(each => keys_of(each).first_items(count) == @pressed[..count])
      else break

    start = ""
    while keys_of(start).size < count { start = word[..start.size + 1] }
    covered = count
  }

  letters = start.replace("1", "").replace("2", "").replace("3", "f").replace("4", "f")
  letters + @pressed[covered..].map(key => keys[key][..1]).join("")
}

fn Model.provisional(self) -> Text {
  if @tapping is none and @pressed.is_empty() { return "" }
  alternatives = @alternatives()
  if alternatives.size > 0 { return alternatives[@turns.floor_mod(alternatives.size)] }
  if @is_capital() { with_capital(@stand_in()) } else { @stand_in() }
}

fn Model.without_capital(self, shown: Str) -> Text {
  if @alternatives().is_empty() { return @stand_in() }
  small = shown.lower_ascii()
  if (words + @learned).has(small) and with_capital(small) == shown { small } else { shown }
}

// Returns the part of the word that's before the cursor.
fn Model.word(self) -> List<Cell> {
  run = text_of(@cells[..@cursor]).replace(".", " ").replace("/", " ").replace("''", " ")
  word = run.split(' ').last() else ""

  // An apostrophe is only in a word if a letter or a digit comes before it.
  is_after_word = @before().trim_suffix(word).bytes.last() is some(c) and is_letter_or_digit(c)
  opening = if word.starts_with("'") and not is_after_word { 1 } else { 0 }
  @cells[@cursor - word.size + opening..@cursor]
}

// Returns the part that's after it.
fn Model.rest(self) -> List<Cell> {
  run = text_of(@cells[@cursor..]).replace(".", " ").replace("/", " ").replace("''", "' ")
  @cells[@cursor..].first_items(run.cut(' ').0.size)
}

fn Model.is_between_apostrophes(self) -> Bool {
  text_of(@word()).ends_with("'") and text_of(@rest()).starts_with("'")
}

fn Model.insert(edit self, take cell: Cell) {
  @cells.insert(@cursor, cell)
  @cursor += 1
}

fn Model.divide(edit self) {
  if @word().size > 0 { @insert(divider) }
}

fn Model.end_word(edit self) {
  @has_deleted_letter = false
  parts = if @is_between_apostrophes() { [@word(), @rest()] } else { [@word() + @rest(), []] }
  for part in parts { @end_part(part) }
}

fn Model.end_part(edit self, part: [Cell]) {
  if @mode is :spelling { @mode = :predictive }
  var cells = copy part
  if not cells.any(cell => cell.is_tapped and cell.is_letter()) { return }
  while has_reading_in_front(cells) { cells.remove(0) }
  first_letter = cells.find_where(cell => cell.is_letter()) else panic("a letter was tapped")
  if cells[..first_letter].any(cell => cell.shown is "1" | "2") {
    cells.remove_range(0, first_letter)
  }

  meant = cells.map(cell => cell.meant).join("")
  spelling = if meant == meant.lower_ascii() { meant } else { text_of(cells) }
  word: Text = spelling.trim_chars("'")
  if words.has(word) or word.contains("z") { return }
  @learned = @learned.filter(each => each != word) + [word]
}

fn Model.commit(edit self) {
  shown = @provisional()
  if shown.is_empty() { return }
  @has_deleted_letter = false
  if @tapping is none {
    meant = if @is_capital() and not @is_shifted { @without_capital(shown) } else { shown }
    for at in 0..shown.size {
      @insert(Cell {
        shown: shown[at..at + 1],
        meant: meant[at..at + 1],
        is_tapped: false,
        is_reading: true,
      })
    }
  } else {
    is_after_word = @before().bytes.last() is some(c) and is_letter_or_digit(c)
    is_mark = shown == "." or (shown == "'" and not is_after_word)
    has_begun = @word().any(cell => cell.shown != "'")
    if shown == " " or (is_mark and has_begun) { @end_part(@word()) }
    meant = if @is_shifted { shown } else { shown.lower_ascii() }
    @insert(Cell { shown, meant, is_tapped: true, is_reading: @mode is :predictive })
  }

  @drop_provisional()
  @is_shifted = false
}

fn Model.drop_provisional(edit self) { (@pressed, @tapping, @turns) = ([], none, 0) }

fn Model.press_key(edit self, key: Int) {
  if @tapping == key {
    @turns += 1
    return
  }

  has_letters = key is 2 | 3 | 5
  if not has_letters or @tapping is not none { @commit() }
  @turns = 0
  if has_letters and @mode is :predictive { @pressed.push(key) } else { @tapping = key }
  if key == 0 { @commit() }
}

fn Model.remove_dividers(edit self) -> Bool {
  cursor = @cursor
  while @cursor > 0 and @cells[@cursor - 1].is_divider() {
    @cursor -= 1
    @cells.remove(@cursor)
  }

  @cursor < cursor
}

fn Model.delete(edit self) {
  is_inside = @word().any(cell => cell.is_letter_or_digit())
  had_letter = @is_mending or (@word() + @rest()).any(cell => cell.is_letter())
  was_divided = @remove_dividers()
  @cursor -= 1
  @has_deleted_letter = @cells[@cursor].is_letter()
  @is_mending = @has_deleted_letter or (is_inside and had_letter)
  if not @cells.remove(@cursor).is_letter_or_digit() {
    _ = @remove_dividers()
  } else if was_divided and @rest().any(cell => cell.is_letter_or_digit()) {
    @divide()
  }

  @leave_out_number()
}

// A number from before spell is no part of the word that's being spelled, unless that's a mend.
fn Model.leave_out_number(edit self) {
  if @is_mending { return }
  if @mode is :spelling and @word().all(cell => cell.is_before_spell and not cell.is_letter()) {
    @divide()
  }
}

// Puts the cursor after this many of the characters that are shown.
fn Model.move_to(edit self, count: Int) {
  if count == @before().size { return }
  @has_deleted_letter = false

  // With dividers there, it goes into the second word if there is one, and else into the first.
  places = List
    .filled_by(@cells.size + 1, at => at)
    .filter(at => @cells[..at].count(cell => not cell.is_divider()) == count)
  last = places[places.size - 1]
  place = if @cells.get(last) is some(next) and next.is_letter_or_digit() {
    last
  } else {
    places[0]
  }

  is_inside = @cursor - @word().size <= place <= @cursor + @rest().size
  if not is_inside or @is_between_apostrophes() { @end_word() }
  @cursor = place
  if @word().any(cell => not cell.is_reading) and not @rest().any(cell => cell.is_letter()) {
    @leave_out_number()
  }
}

fn Model.move(edit self, step: Step) {
  @commit()
  (at, size) = (@before().size, @before().size + @after().size)
  @move_to(match step {
    :left => max(at - 1, 0)
    :right => min(at + 1, size)
    :start => 0
    else => size
  })
}

fn Model.backspace(edit self) {
  if @tapping is none and @pressed.is_empty() and @before() != "" { @delete() }
  @pressed.pop()
  (@tapping, @turns) = (none, 0)
}

fn Model.shift(edit self) {
  if @tapping is not none { @commit() }
  before = @provisional()
  @is_shifted = not @is_shifted
  same = @alternatives().filter(word => with_capital(word) == with_capital(before))

  // Small letters sort after capitals.
  @turns = if same.max() is some(word) { @alternatives().find(word) else 0 } else { 0 }
}

// Goes back to before the press and taps the digit instead, unless the press has been committed.
fn Model.hold(edit self, key: Int, before_press: Model) {
  digit_at = keys[key].bytes.find_where(c => c.is_digit()) else return
  if @provisional() != "" {
    self = before_press
  } else if @before().ends_with(keys[key][digit_at..digit_at + 1]) {
    return
  }

  @commit()
  (@tapping, @turns) = (key, digit_at)
  @commit()
}

fn Model.take_step(edit self, step: Step, edit last_press: Press?) {
  match step {
    :key(key) => last_press = Press { key, before: self }
    :wait | :hold(_) => {}
    else => last_press = none
  }

  match step {
    :key(key) => @press_key(key)
    :hold(key) => if last_press is some(press) and press.key == key {
      @hold(key, press.before)
      last_press = none
    }
    :next if @pressed.size > 0 => @turns += 1
    :previous if @pressed.size > 0 => @turns -= 1
    :next | :previous | :wait => if @tapping is not none { @commit() }
    :backspace => @backspace()
    :shift => @shift()
    :accept => {
      @commit()
      @end_word()
      if not @rest().any(cell => cell.is_letter_or_digit()) { @divide() }
    }
    :left | :right | :start | :end => @move(step)
    :spell => {
      if @tapping is not none { @commit() } else { @drop_provisional() }
      if @mode is :predictive {
        if @before().ends_with("'") and not @has_deleted_letter {
          @end_part(@word())
          @divide()
        }

        for edit cell in @cells { cell.is_before_spell = true }
        @mode = :spelling
        @is_mending = @has_deleted_letter
        @leave_out_number()
      }
    }
    :switch_mode => {
      was_predictive = @mode is :predictive
      @commit()
      @end_word()
      @mode = if was_predictive { :tapping } else { :predictive }
    }
    :open(which) => {
      @commit()
      @end_word()
      @cells = saved[which].char_list().map(c => Cell {
        shown: "{c}",
        meant: "{c}",
        is_tapped: false,
        is_before_spell: true,
        is_reading: true,
      })

      (@cursor, @is_shifted) = (@cells.size, false)
    }
  }
}

fn button_for(step: Step) -> Button? {
  match step {
    :key(key) => :key(key)
    :next => :next
    :previous => :previous
    :accept => :accept
    :backspace => :backspace
    :shift => :shift
    :spell => :spell
    :switch_mode => :switch_mode
    :left => :left
    :right => :right
    :start => :start
    :end => :end
    :hold(_) | :wait | :open(_) => none
  }
}

fn compare(steps: [Step]) {
  var dictionary = Dictionary.new(layout_of(keys))
  for rank, word in reverse words { dictionary.add(word, -rank) }
  var editor = Editor.new(dictionary), model = Model {}, now = 0s
  var last_press: Press? = none
  for step in steps {
    model.take_step(step, edit last_press)
    now += if step is :wait { 1s } else { 1ms }
    if button_for(step) is some(button) { editor.press(button, now) }
    if step is :hold(key) { editor.hold(key, now) }
    if step is :wait | :open(_) { editor.tick(now) }
    if step is :open(which) { editor.open(saved[which]) }

    expect editor.before_cursor() == model.before() and editor.after_cursor() == model.after()
    expect editor.committed() == model.before() + model.after()
    expect editor.alternatives() == model.alternatives()
    expect editor.provisional() == model.provisional()
    expect editor.pressed() == model.pressed
    expect editor.chosen() == model.alternatives().find_where(each => each == editor.provisional())
    expect editor.mode == model.mode and editor.is_capital() == model.is_capital()
    expect editor.dictionary.learned == model.learned
    if model.tapping is none { expect keys_of(editor.provisional()) == model.pressed }
  }
}

fn long_run(seed: Int, common: [Step], rare: [Step]) -> List<Step> {
  var rng = random.new(seed)
  List.filled_by(300, _ => {
    if rng.below(4) > 0 { common[rng.below(common.size)] } else { rare[rng.below(rare.size)] }
  })
}

test "the editor agrees with the model" (steps: List<Step>) { compare(steps) }

// Generated lists are short, and seldom spell a word and then press its keys.
test "the editor agrees with the model on runs that are mostly letters" {
  common: List<Step> = [:key(2), :key(3), :key(2), :key(3), :key(0), :key(1), :next, :backspace]
  rare: List<Step> = [:previous, :accept, :shift, :spell, :switch_mode, :wait]
  compare(long_run(each(0..40), common, rare))
}

test "the editor agrees with the model on runs that are mostly numbers, marks, spelling and deleting" {
  common: List<Step> = [:key(4), :key(4), :key(1), :key(1), :key(2), :spell, :backspace, :wait]
  rare: List<Step> = [:key(0), :key(3), :backspace, :accept, :shift, :switch_mode]
  compare(long_run(each(0..40), common, rare))
}

test "the editor agrees with the model on runs that often open a text" {
  common: List<Step> = [:key(2), :key(3), :key(4), :key(1), :spell, :backspace, :backspace]
  rare: List<Step> = [:key(0), :accept, :shift, :switch_mode, :wait]
  compare(long_run(each(0..40), common, rare + List.filled_by(saved.size, at => Step.open(at))))
}

test "the editor agrees with the model on runs that keep moving the cursor" {
  entering = each(
    [Step.key(2), :key(3), :key(0), :accept],
    [Step.key(2), :key(1), :key(1), :accept],
    [Step.key(4), :key(4), :key(2), :switch_mode],
  )

  common: List<Step> = [:left, :left, :right, :backspace, :spell]
  rare: List<Step> = [
    :start,
    :end,
    :key(0),
    :key(1),
    :key(3),
    :key(4),
    :next,
    :accept,
    :shift,
    :switch_mode,
    :wait,
  ]
  seed = each(0..40)
  compare(long_run(seed, common + entering, rare + [Step.open(seed % saved.size)]))
}

test "the editor agrees with the model on runs that often hold a key, in time or late" {
  common: List<Step> = [:key(5), :key(5), :key(4), :key(2), :key(1), :next, :spell]
  rare: List<Step> = [:key(0), :accept, :backspace, :shift, :switch_mode, :left, :hold(5), :open(1)]
  seed = each(0..40)
  var rng = random.new(-seed), steps = List<Step>()
  for step in long_run(seed, common, rare) {
    steps.push(step)
    if rng.below(8) == 0 { steps.push(:wait) }
    if step is :key(key) and rng.below(3) == 0 { steps.push(:hold(key)) }
  }

  compare(steps)
}

test "the editor agrees with the model on runs that mend words with digits that take a press" {
  common: List<Step> = [:hold(5), :hold(5), :key(2), :spell, :backspace, :backspace, :left, :right]
  rare: List<Step> = [:key(0), :key(1), :accept, :switch_mode, :wait]
  steps = long_run(each(0..40), common, rare)
  compare(steps.flat_map(step => if step is :hold(key) {
    [Step.key(key), step]
  } else {
    [step, :wait]
  }))
}
