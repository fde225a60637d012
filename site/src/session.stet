// Who is playing: the person, or the spider while they watch.
import random { Rng }
import shading { Vec2 }
import ./dunes { Dune }
import ./game { Game, steps_per_second }
import ./grid { Cell }
import ./history { History }
import ./instinct
import ./replay { replay }
import ./tally { one_more }
import ./world { World, is_played_fairly }

// What a person can ask for. A point runs from (0, 0) to (1, 1) across the window, and a touch only
// says that somebody is there.
pub type Input =
  | point(Vec2)
  | nudge(Vec2)
  | leave
  | roll
  | take_back
  | start(Dune)
  | start_over
  | watch
  | play_on
  | hurry
  | touch

// If nobody has touched the page after this many steps, the spider begins by itself.
const patience = 10 * steps_per_second

// In a hurry, the wheel and the sand take this many steps to everything else's one.
const hurried_pace = 4

// The person's game is put aside while they watch, and the spider goes on with a copy of it.
// `games_shown` is the world's count when it did, and `waited` is how long the dune has been still.
type Watch { dune: Dune, game: Game, history: History, games_shown: Int, waited: Int = 0 }
  claim is_played_fairly(@dune, @game, @history)

// Whether the spider has made a roll or started a dune. The dune's name wouldn't tell, since the
// spider can go all the way round.
fn Watch.is_left_behind(self, world: World) -> Bool {
  world.games_shown != @games_shown or world.game.rolls != @game.rolls
}

// How many of the rolls on the screen the spider has made since the watching began.
fn Watch.spiders_rolls(self, world: World) -> Int {
  if world.games_shown == @games_shown { world.game.rolls - @game.rolls } else { world.game.rolls }
}

// `untouched_for` counts steps from the opening of the page, and is none after the first input.
pub type Session {
  pub readonly world: World,
  pub readonly is_hurried: Bool = false,
  watch: Watch? = none,
  rng: Rng,
  untouched_for: Int? = 0,
}
  claim @untouched_for is none or (@watch is none and not @is_hurried)
  // Until the spider rolls or starts a dune, the rolls and marks on the screen are the person's.
  claim if @watch is some(watch) {
    @world.games_shown >= watch.games_shown
      and (@world.games_shown > watch.games_shown or @world.game.rolls >= watch.game.rolls)
      and (watch.is_left_behind(@world)
        or (@world.dune == watch.dune and @world.history.matches(watch.history)))
  }
  // Only playing on seals anything.
  claim if @watch is some(watch) {
    if @world.games_shown == watch.games_shown {
      @world.history.is_sealed_like(watch.history)
    } else {
      @world.history.sealed == 0
    }
  }
  claim every pub method except [apply] { @is_hurried == old @is_hurried }
  claim every pub method {
    if old @untouched_for is none { @untouched_for is none }
  }
  // Only the person's input and the passing of time can touch their game.
  claim every pub method except [apply, step] {
    @own_dune() == (old self).own_dune()
      and identical(@own_game(), (old self).own_game())
      and identical(@own_history(), (old self).own_history())
      and @own_order() == (old self).own_order()
  }

// The dune and the game that are the person's, whoever is playing just now. Once they've played on,
// their own game may hold rolls of the spider's, which `History.is_unaided` tells.
pub spec fn Session.own_dune(self) -> Dune {
  if @watch is some(watch) { watch.dune } else { @world.dune }
}

pub spec fn Session.own_game(self) -> Game {
  if @watch is some(watch) { watch.game } else { @world.game }
}

pub spec fn Session.own_history(self) -> History {
  if @watch is some(watch) { watch.history } else { @world.history }
}

// Where the person has asked to roll from, until the spider gets there.
pub spec fn Session.own_order(self) -> Cell? {
  if @watch is none { @world.order } else { none }
}

pub spec fn Session.has_just_begun(self, dune: Dune) -> Bool {
  @watch is none
    and @world.order is none
    and @world.dune == dune
    and identical(@world.game, dune.new_game())
    and @world.history.turns.is_empty()
    and @world.history.marks().is_empty()
}

// Whatever has been taken back, hurried or watched, the person's game is just what their remaining
// rolls make of a new dune. So that's where any score in it comes from.
pub proof fn a_game_is_only_its_rolls(session: Session) {
  spec turns = session.own_history().turns
  claim identical(session.own_game(), replay(session.own_dune().new_game(), turns))
  claim session.own_game().rolls == turns.size
}

pub fn Session.new(dune: Dune, seed: Int) -> Session {
  claim result.has_just_begun(dune)
  claim never panics

  Session { world: World(dune), rng: random.new(seed) }
}

pub fn Session.is_watching(self) -> Bool { @watch is not none }

// `aspect` is the window's width over its height.
pub fn Session.resize(edit self, aspect: F32) {
  claim never panics

  @world.resize(aspect)
}

pub fn Session.apply(edit self, input: Input) {
  spec before = old self

  spec kept = before.own_history().kept
  spec can_go_back = not before.is_watching() and before.own_order() is none and kept.size > 0

  // Starting a dune replaces the person's game, and taking back returns it to just before their
  // latest roll, with the aim on that cell. Playing on gives them the one on the screen, with every
  // grain and every roll as it was. No other input changes it, or its history.
  claim match input {
    :start(dune) => @has_just_begun(dune)
    :start_over => @has_just_begun(before.own_dune())
    :take_back if can_go_back => @own_dune() == before.own_dune()
      and identical(@own_game(), kept[kept.size - 1].before)
      and identical(@own_history().kept, kept[..kept.size - 1])
      and @world.aim == kept[kept.size - 1].cell
    :play_on if before.is_watching() => @own_dune() == before.world.dune
      and identical(@own_game(), before.world.game)
      and @own_history().turns == before.world.history.turns
      and @world.aim is none
    else => @own_dune() == before.own_dune()
      and identical(@own_game(), before.own_game())
      and identical(@own_history(), before.own_history())
  }

  // Playing on keeps their rolls and marks if the spider has neither rolled nor started a dune.
  // Otherwise every roll is sealed, so none of the spider's can be taken back.
  claim if input is :play_on and before.watch is some(watch) {
    if before.world.games_shown == watch.games_shown
        and before.world.game.rolls == watch.game.rolls {
      @own_dune() == before.own_dune() and @own_history().matches(before.own_history())
    } else {
      @own_history().sealed == @own_game().rolls
        and @own_history().marks().is_empty()
        and not @world.can_take_back()
    }
  } else if input is not :start(_) | :start_over {
    @own_history().is_sealed_like(before.own_history())
  }

  // However often they play on, the game counts as unaided up to the first roll that was made while
  // they watched, and never from there on, whatever rolls they add.
  claim if input is :play_on and before.watch is some(watch) {
    every rolls: Size {
      made = min(rolls, before.world.game.rolls)
      were_theirs = before.world.games_shown == watch.games_shown
        and made <= before.own_game().rolls
        and before.own_history().is_unaided(made)
      @own_history().is_unaided(rolls) == (made == 0 or were_theirs)
    }
  }

  // What's left after taking back is the game that they'd have had without that roll.
  claim if input is :take_back and can_go_back {
    turns = before.own_history().turns
    @own_history().turns == turns[..turns.size - 1]
      and identical(@own_game(), replay(@own_dune().new_game(), turns[..turns.size - 1]))
  }

  // The person has an order only by asking to roll in their own game, and it's where they aimed.
  claim if input is :roll and not before.is_watching() and before.world.can_roll() {
    @own_order() is not none and (before.world.aim is none or @own_order() == before.world.aim)
  } else if input is :take_back | :start(_) | :start_over | :watch {
    @own_order() is none
  } else {
    @own_order() == before.own_order()
  }

  // They watch only by asking to, and can always have their game back.
  claim if before.is_watching() {
    @is_watching() == (input is :point(_) | :leave | :hurry | :touch)
  } else {
    @is_watching() == (input is :watch)
  }

  claim @is_hurried == (before.is_hurried != (input is :hurry))
  claim @untouched_for is none
  claim never panics except [one_more]
  claim terminates

  @untouched_for = none
  if @is_watching() { @apply_while_watching(input) } else { @apply_while_playing(input) }
}

fn Session.apply_while_playing(edit self, input: Input) {
  proved require @untouched_for is none and not @is_watching()

  match input {
    :point(point) => @world.point_at(point)
    :nudge(by) => @world.nudge_aim(by)
    :leave => @world.stop_aiming()
    :roll => @world.roll()
    :take_back => @world.take_back()
    :start(dune) => @world.start(dune)
    :start_over => @world.start(copy @world.dune)
    :watch => @start_watching()
    :hurry => @is_hurried = not @is_hurried
    :play_on | :touch => {}
  }
}

// A passing pointer, a touch and Hurry leave the spider playing. Anything else ends the watching,
// and costs the person no roll.
fn Session.apply_while_watching(edit self, input: Input) {
  proved require @is_watching()

  match input {
    :point(_) | :leave | :touch => {}
    :hurry => @is_hurried = not @is_hurried
    :nudge(_) | :roll | :take_back | :watch => {
      watch = @stop_watching()
      @world.take_up(watch.dune, watch.game, watch.history)
    }

    :start(dune) => {
      _ = @stop_watching()
      @world.start(dune)
    }

    :start_over => {
      watch = @stop_watching()
      @world.start(watch.dune)
    }

    :play_on => {
      watch = @stop_watching()
      @world.cancel_order()
      @world.stop_aiming()
      if watch.is_left_behind(@world) { @world.seal_history(watch.spiders_rolls(@world)) }
    }
  }
}

fn Session.start_watching(edit self) {
  proved require @untouched_for is none

  @watch = Watch {
    dune: @world.dune,
    game: @world.game,
    history: @world.history,
    games_shown: @world.games_shown,
  }

  @world.stop_aiming()
}

// Returns what was put aside, and leaves the spider's game on the screen.
fn Session.stop_watching(edit self) -> Watch {
  proved require @is_watching()

  @watch.take() else panic("nobody is watching")
}

// Hurrying, and the time of day that it leaves behind, make no difference to what an input does.
pub proof fn inputs_keep_play_alike(session: Session, other: Session, input: Input) {
  require not session.is_watching() and not other.is_watching()
  require session.world.plays_like(other.world)

  spec a = session.given(input).world
  spec b = other.given(input).world
  claim a.plays_like(b)

  // Taking the parts one at a time keeps the search short.
  prove a.aim == b.aim by { cases input }
  prove a.order == b.order by { cases input }
  prove identical(a.game, b.game) by { cases input }
  prove identical(a.history, b.history) by { cases input }
  prove identical(a.spider, b.spider) by { cases input }
}

fn Session.given(self, input: Input) -> Session {
  var later = copy self
  later.apply(input)
  later
}

// `has_time` is false if the machine can't keep up, and the step is then an ordinary one.
pub fn Session.step(edit self, has_time: Bool = true) {
  spec before = old self
  spec hurries = before.is_hurried and has_time

  // While they watch, the person's game stands still. Otherwise it takes one step, unless it's
  // hurried, and the only release that it gets is one that they ordered, which is then used up.
  claim if before.is_watching() {
    @is_watching()
      and identical(@own_game(), before.own_game())
      and identical(@own_history(), before.own_history())
  } else if not hurries {
    before.own_game().leads_to(@own_game(), none)
      or (@own_order() is none and before.own_game().leads_to(@own_game(), before.own_order()))
  }

  // Once they've touched the page, the spider never takes over by itself, and an order stands until
  // it's carried out.
  claim if before.untouched_for is none and not before.is_watching() {
    not @is_watching() and @world.follows(before.world)
  }

  // The spider leaves a dune only if it's cleared, or after 12 rolls there since the watching
  // began. The game that it leaves is up to four steps on, in a hurry.
  claim if before.watch is some(watch) and @world.games_shown != before.world.games_shown {
    theirs = if before.world.games_shown == watch.games_shown { before.own_game().rolls } else { 0 }
    any steps in 1..=4 {
      left = before.world.after(steps).game
      left.won_in is not none or left.rolls >= theirs + 12
    }
  }

  // A hurried step comes to the same as four ordinary ones, or fewer if the game comes to rest.
  claim if hurries and not before.is_watching() {
    any steps in 1..=4 {
      @world.plays_like(before.world.after(steps)) and (steps == 4 or @world.game.is_still())
    }
  }

  claim if not hurries and not @is_watching() { @world.plays_like(before.world.after(1)) }
  claim @own_order() is none or @own_order() == before.own_order()
  claim @own_dune() == before.own_dune() and @own_history().is_sealed_like(before.own_history())
  claim never panics except [one_more]
  claim terminates

  @world.step(extra: if @is_hurried and has_time { hurried_pace - 1 } else { 0 })
  if edit @untouched_for is some(steps) { steps = one_more(steps) }
  if @untouched_for == patience { @apply(:watch) }
  if edit @watch is some(watch) {
    rolls_made = watch.spiders_rolls(@world)
    instinct.move_spider(edit @world, rolls_made, edit watch.waited, edit @rng)
  }
}
