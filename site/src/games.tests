// Drawn games, played on the page and compared with the model in game_model.tests.
import json
import random
import test_tabs { BrowserTab, css }
import ./game_model { Game, hearer_of, side_on }
import ./helpers {
  balloon, damage_tale, heading, link_to, listed, open_page, picked, place, show, start_over,
  thought, told,
}
import ./rules/ending { Ending }
import ./rules/samples { ring_for }
import ./rules/script { Script }
import ./rules/tale { Tale }
import ./story/lines { Beat, Line, lines_at }
import ./story/people { Memory }

with test_tabs

fn mark_on(line: Line, game: Game) -> Text {
  hearer = hearer_of(line.beat)
  if not game.knows(line) { return "Not yet heard from {hearer.their} side" }
  match game.effect_of(line) {
    :hurts(memory) => "Hurts {hearer.person}: {memory.title.lower_ascii()}"
    :eases(memory) => "Eases {hearer.person}: {memory.title.lower_ascii()}"
    :passes => "Passes {hearer.person} by"
  }
}

fn heading_of(memory: Memory, game: Game) -> Text {
  if game.known_effects().has(:hurts(memory)) { return "{memory.title} sore" }
  if game.known_effects().has(:eases(memory)) { return "{memory.title} eased" }
  "{memory.title} untouched"
}

fn expect_record(tab: BrowserTab, game: Game) {
  expect tab.texts(css(".conversation :is(.words, .effect)"))
    == game.lines.flat_map(line => [Text(line.words), mark_on(line, game)])
  expect tab.texts(css(".history li:not(.unknown) :is(h3, p)"))
    == Memory.all
      .filter(memory => game.has_touched(memory))
      .flat_map(memory => [heading_of(memory, game), Text(memory.story())])
}

fn expect_narration(tab: BrowserTab, game: Game) {
  [narration, closing] = tab.texts(css(".narrator p")) else panic("the narrator has two lines")
  expect closing.contains("this lap closes the ring") == game.would_close()
  if game.lap < 2 or game.is_closed() { return }
  hurts = game.known_effects().count(effect => effect is :hurts(_))
  unheard = game.lines.count(line => not game.knows(line))
  expect narration.starts_with(match (hurts, unheard) {
    (0, 0) => Text("Nothing hurts now.")
    (0, _) => "Nothing that you’ve heard hurts, but {unheard} line"
    else => "{hurts} line"
  })
}

fn expect_speaking(tab: BrowserTab, game: Game) {
  choices = lines_at(game.beat)
  expect tab.texts(css(".said q, .choice .words"))
    == ([game.before(game.beat)] + choices).map(line => Text(line.words))
  expect picked(tab) == game.lines[game.beat].words
  expect tab.texts(css(".choice:disabled .words"))
    == choices.filter(line => not game.allows(line)).map(line => Text(line.words))
  expect tab.count(css(".cat")) == Int(game.lap >= 2)
  if game.lap == 0 {
    expect tab.count(css(".choice small")) == 0
    return
  }

  expect tab.texts(css(".choice .effect")) == choices.map(line => mark_on(line, game))
  expect tab.texts(css(".choice:has(.as-before) .words")) == [game.at_start[game.beat].words]
  left = 3 - game.changes()
  expect tab.has_text(
    css(".allowance"),
    if left == 0 { Text("No changes left") } else { "change {left} more" },
  )
}

fn expect_listening(tab: BrowserTab, game: Game) {
  line = game.lines[game.beat]
  landing = match game.effect_of(line) {
    :hurts(memory) => "It hurts: {memory.title.lower_ascii()}"
    :eases(memory) => "It eases: {memory.title.lower_ascii()}"
    :passes => "It passes you by, and touches nothing."
  }

  expect tab.texts(css(".turn :is(q, .gist, h3, .untouched, button)"))
    == [game.before(game.beat).words, line.words, game.reading_of(line).meaning.gist, landing]
}

fn expect_desk(tab: BrowserTab, game: Game) {
  if game.is_closed() {
    expect tab.texts(css(".laps, .desk h2, .turn button")) == [
      "Closed after {game.lap} laps",
      game.ending_title(),
      "Print the ring",
      "Copy link",
      "Open it again",
    ]
    return
  }

  role = side_on(game.lap)
  expect heading(tab) == "You are {role.person}, {role.trade}"
  expect place(tab) == "Lap {game.lap + 1}, panel {game.beat + 1} of 10"
  onward: Text = if game.beat < 9 {
    "Next"
  } else if game.would_close() {
    "Close the ring"
  } else {
    "Become {side_on(game.lap + 1).person}"
  }

  expect tab.texts(css(".desk footer button:enabled"))
    == if game.beat == 0 { [onward] } else { ["Back", onward] }
  if game.is_speaking() { expect_speaking(tab, game) } else { expect_listening(tab, game) }
}

// Each side of the ring has every line, and the thoughts of those that were heard on that side.
fn expect_ring(tab: BrowserTab, game: Game) {
  for side in [side_on(0), side_on(1)] {
    expect tab.texts(css("defs .side-{side.name} text")).join(" ")
      == game.lines
        .map(line => if hearer_of(line.beat) == side and game.knows(line) {
          "{line.words} {game.reading_of(line).thought}"
        } else {
          Text(line.words)
        })
        .join(" ")
  }
}

fn expect_front(tab: BrowserTab, game: Game) {
  position = game.lap * 10 + game.beat + game.browsed
  line = game.lines[position.floor_mod(10)]
  side = side_on(position.floor_div(10))
  is_hearer = hearer_of(line.beat) == side
  expect balloon(tab) == line.words
  expect thought(tab) == if is_hearer { game.reading_of(line).thought } else { "" }

  // In an open tale, the desk tells of the turn.
  var telling = "Panel {line.beat + 1} of 10, on {side.person}’s side. "
  telling += "{hearer_of(line.beat + 1).person} says: {line.words}"
  if is_hearer {
    telling += " {side.person} thinks: {game.reading_of(line).thought}"
  }

  expect told(tab) == if game.is_closed() { telling } else { "" }
}

fn expect_shelf(tab: BrowserTab, game: Game) {
  tab.click("Shelf")
  expect tab.texts(css(".cabinet :is(.found, h3, h4, .words)")) == game.shelf_texts()
  tab.click("Close")
}

type Choice = Int where 0 <= it < 3
type Control = button | key

type Move =
  | pick(Choice, Control)
  | on(Control)
  | back(Control)
  | go_to(Beat, Control)
  | reopen
  | ask
  | reload

fn make_on_page(move: Move, tab: BrowserTab, game: Game) {
  match move {
    :pick(choice, :button) if game.allows(lines_at(game.beat)[choice]) =>
      tab.click(lines_at(game.beat)[choice].words)
    :pick(choice, _) => tab.press("{choice + 1}")
    :on(:button) => tab.click(css(".onward"))
    :on(:key) => tab.press("right")
    :back(:button) if game.beat > 0 or game.is_closed() => tab.click("Back")
    :back(_) => tab.press("left")
    :go_to(beat, :button) => tab.click(listed(game.lines[beat]))
    :go_to(beat, :key) => tab.press_in(listed(game.lines[beat]), "enter")
    :reopen => if game.is_closed() { tab.click("Open it again") }
    :ask => if game.is_speaking() and game.lap >= 2 { tab.click(css(".cat button")) }
    :reload => tab.reload()
  }
}

fn make_in_model(move: Move, edit game: Game) {
  match move {
    :pick(choice, _) => game.pick(choice)
    :on(_) => game.go_on()
    :back(_) => game.go_back()
    :go_to(beat, _) => game.press_line(beat)
    :reopen => if game.is_closed() { game.reopen() }
    :ask => {}
    :reload => game.browsed = 0
  }
}

fn play_and_compare(moves: [Move], tab: BrowserTab, edit game: Game) {
  for move in moves {
    make_on_page(move, tab, game)
    make_in_model(move, edit game)
    expect_desk(tab, game)
    expect_narration(tab, game)
    expect_record(tab, game)
    expect_ring(tab, game)
  }

  expect_front(tab, game)
}

// A whole game, since a list of generated moves seldom gets round twice. The player picks lines at
// random for two laps, and then heads for `aim`, with detours, until the ring closes on it.
fn draw_game(seed: u32, aim: [Line]) -> List<Move> {
  var rng = random.new(seed), game = Game {}, moves = List<Move>()
  while not (game.is_closed() and game.lines == aim) {
    control = Control.all[rng.below(2)]
    is_wild = game.lap < 2
    wanted = lines_at(game.beat).find(aim[game.beat]) else panic("the aim has a line for each beat")
    drawn: List<Move> = match rng.below(22) {
      0 | 1 => [:back(control)]
      2 => [:reload]
      3 | 4 => [:ask]
      20 | 21 => [:go_to(rng.below(10), control)]
      _ if game.is_closed() => [:reopen]
      5..=8 => [:pick(rng.below(3), control)]
      _ if not game.is_speaking() => [:on(control)]
      _ => [:pick(if is_wild { rng.below(3) } else { wanted }, control), :on(control)]
    }

    for move in drawn { make_in_model(move, edit game) }
    moves.extend(drawn)
  }

  moves
}

test "a whole drawn game shows what the model does after every move, whichever way it ends" {
  set_time_limit(600s)
  ending = each(Ending.all)
  tab = open_page()
  var game = Game {}
  play_and_compare(draw_game(u32(Int(ending)), ring_for(ending).lines), tab, edit game)
  expect heading(tab) == ending.title
  play_and_compare([:back(:button), :back(:key), :pick(0, :key)], tab, edit game)
  play_and_compare([:go_to(Int(ending), :button), :on(:key)], tab, edit game)
  play_and_compare([:on(:key), :reopen] + List.filled(11, Move.on(:key)), tab, edit game)
  expect_shelf(tab, game)
}

type Moves = List<Move> where it.size <= 5

// The earlier moves are made off the page, which is quicker, and reach it as a saved tale.
test "from any point of a drawn game, any moves show what the model does" (
  seed: u32,
  ending: Ending,
  moves_from_end: u8,
  moves: Moves,
) {
  set_time_limit(120s)
  earlier = draw_game(seed, ring_for(ending).lines)
  var game = Game {}, tale = Tale()
  for move in earlier[..earlier.size - Int(moves_from_end) % earlier.size] {
    make_in_model(move, edit game)
    match move {
      :pick(choice, _) => tale.say(lines_at(tale.beat)[choice])
      :on(_) => tale.step_on()
      :back(_) => tale.step_back()
      :go_to(beat, _) => tale.go_to(beat)
      :reopen => tale.reopen()
      :ask | :reload => {}
    }
  }

  tab = open_page()
  show(tab, tale)
  game.browsed = 0
  play_and_compare(moves, tab, edit game)
}

// There's a ring for each ending, and two more so that groups have several.
fn some_rings() -> List<Script> {
  Ending.all.map(ring_for) + [Script.opening().saying(:cold), Script.opening().saying(:wood)]
}

// Plays on until the ring closes on `aim`. All but the last step of each closing is made off the
// page.
fn close_on(aim: Script, tab: BrowserTab, edit game: Game) {
  while not (game.is_closed() and game.lines == aim.lines) {
    if game.is_closed() { play_and_compare([:reopen], tab, edit game) }
    var tale = json.try_decode<Tale>(tab.stored(:local, "tale") else "") else Tale()
    loop {
      wanted = aim.lines[game.beat]
      tale.say(wanted)
      game.pick(lines_at(game.beat).find(wanted) else panic("it's a choice"))
      if game.beat == 9 and game.would_close() { break }
      tale.step_on()
      game.go_on()
    }

    show(tab, tale)
    play_and_compare([:on(:key)], tab, edit game)
  }
}

fn remove_and_compare(ring: Script, tab: BrowserTab, edit game: Game) {
  (group, at) = game.place_of(ring.lines) else return
  button = css(".bay:nth-child({group}) .pot:nth-child({at}) button", text: "Remove")
  tab.click("Shelf")
  expect tab.is_enabled(button) == game.can_remove(ring.lines)
  if tab.is_enabled(button) {
    tab.click(button)
    tab.click("Remove it")
  }

  tab.click("Close")
  game.remove(ring.lines)
}

// A ring that's read looks like a closed tale that has heard its ten lines and nothing else.
fn read_and_compare(ring: Script, beat: Beat, keys: [Str], tab: BrowserTab, game: Game) {
  saved = tab.stored(:local, "tale")
  tab.visit(link_to(ring))
  expect tab.is_visible("Read it") != game.has_shelved(ring.lines)
  if tab.is_visible("Read it") { tab.click("Read it") }
  var read = Game { lines: ring.lines, calm_laps: 2 }
  read.heard = ring.lines.map(line => (read.before(line.beat), line))
  for key in keys {
    tab.press(key)
    if key == "right" { read.go_on() }
    if key == "left" { read.go_back() }
  }

  expect heading(tab) == read.ending_title()
  expect_record(tab, read)
  expect_ring(tab, read)
  expect_front(tab, read)
  tab.click(listed(ring.lines[beat]))
  read.press_line(beat)
  expect_front(tab, read)
  tab.click("Back to my tale")
  expect tab.stored(:local, "tale") == saved
}

test "whatever two tabs do with the tale, the shelf and links, both show what the model does" {
  set_time_limit(600s)
  var rng = random.new(u32(each(0..4))), game = Game {}
  tabs = [open_page(), open_page()]
  for _ in 0..30 {
    (tab, ring) = (tabs[rng.below(2)], some_rings()[rng.below(7)])
    match rng.below(12) {
      0..=3 => close_on(ring, tab, edit game)
      4 | 5 => remove_and_compare(ring, tab, edit game)
      6..=8 => {
        keys = List.filled_by(6, _ => ["1", "2", "3", "left", "right", "right"][rng.below(6)])
        read_and_compare(ring, rng.below(10), keys, tab, game)
      }
      9 => play_and_compare(
        [:reopen, :on(:key), :pick(rng.below(3), :key), :go_to(rng.below(10), :button), :reload],
        tab,
        edit game,
      )
      10 => {
        start_over(tab)
        game.start_over()
      }
      else => {
        // A tab that's open goes on with the last tale that it could read.
        damage_tale(tab)
        for either in tabs { either.reload() }
        game.start_over()
        expect tab.count(css(".narrator .set-aside")) == 1
        play_and_compare([:on(:key)], tab, edit game)
      }
    }

    for either in tabs {
      expect_desk(either, game)
      expect_shelf(either, game)
    }
  }
}
