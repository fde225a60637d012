// The game and all that surrounds it. It needs no GPU, so a plain test can play it.
import shading { Vec2, vec2 }
import ./cheers { Cheers }
import ./dunes { Dune }
import ./framing { Framing }
import ./game { Game, steps_per_second }
import ./grass
import ./grid { Cell }
import ./history { History }
import ./insects { Wasp }
import ./sky { Sky }
import ./spider { Spider }
import ./strokes { Stroke }
import ./tally { one_more }
import ./terrain { center_of }
import ./tracks { Tracks }

pub const step_seconds = 1.0 / F64(steps_per_second)

const step: F32 = F32(step_seconds)

// The spider's speeds, in cells a second.
const stroll: F32 = 70
const dash: F32 = 260

// `aim` is the cell that the player is pointing at, and `order` is where the spider has been told
// to roll from. `games_shown` goes up whenever another game is put on the screen, whether that's a
// new dune or the person's game coming back after they've watched. `age` is the seconds since then.
pub type World {
  pub readonly dune: Dune,
  pub readonly game: Game,
  pub readonly history: History,
  pub readonly cheers: Cheers,
  pub readonly spider: Spider,
  pub readonly tracks: Tracks,
  pub readonly wasp: Wasp = Wasp {},
  pub readonly framing: Framing = Framing(16.0 / 9.0),
  pub readonly aim: Cell? = none,
  pub readonly games_shown: Int = 1,
  pub readonly age: F32 = 1,
  pub readonly order: Cell? = none,
  seconds: F64 = 0.0,
}
  claim @cheers.stone_count() == @game.stones.size
  claim is_played_fairly(@dune, @game, @history)
  // Pointing, aiming and giving an order leave the game alone.
  claim every pub method except [start, take_up, take_back, seal_history, step] {
    @dune == old @dune and identical(@game, old @game) and identical(@history, old @history)
  }

  // The session and the painter go by this count to tell that the game has been replaced.
  claim every pub method except [start, take_up] { @games_shown == old @games_shown }
  // An order comes only from `roll`, and stands wherever the pointer goes afterward.
  claim every pub method except [start, take_up, take_back, step, roll, cancel_order] {
    @order == old @order
  }

// Whether a game is grain for grain what the rolls in its history make of a new dune.
pub spec fn is_played_fairly(dune: Dune, game: Game, history: History) -> Bool {
  identical(history.start, dune.new_game()) and history.explains(game)
}

pub fn World.new(dune: Dune = :first_slip) -> World {
  game = dune.new_game()
  history = History(game)
  around(dune, game, history)
}

fn around(dune: Dune, take game: Game, take history: History) -> World {
  proved require is_played_fairly(dune, game, history)

  spider = Spider(vec2(128, game.terrain.crest(128) + 12))
  World { dune, cheers: Cheers(game), tracks: Tracks(spider.at), spider, game, history }
}

pub fn World.start(edit self, dune: Dune) {
  game = dune.new_game()
  history = History(game)
  @take_up(dune, game, history)
}

// Changes to another game. The day goes on as it was.
pub fn World.take_up(edit self, dune: Dune, take game: Game, take history: History) {
  proved require is_played_fairly(dune, game, history)

  claim @games_shown == old @games_shown + 1

  fresh = around(dune, game, history)
  self = World {
    ..fresh,
    framing: @framing,
    seconds: @seconds,
    games_shown: one_more(@games_shown),
    age: 0,
  }
}

pub fn World.sky(self) -> Sky { Sky(@seconds) }

// Everything that stands on the sand, from the lowest to the highest.
pub fn World.strokes(self) -> List<Stroke> {
  claim never panics

  time = @sky().time
  var all = grass.strokes(@game.terrain, time)
  for number in 0..insects.beetle_count {
    all.append(insects.beetle_strokes(@game.terrain, number, time))
  }

  all + @spider.strokes(time) + @wasp.strokes(time)
}

// ## Input

// `aspect` is the window's width over its height.
pub fn World.resize(edit self, aspect: F32) { @framing = Framing(aspect) }

// `point` runs from (0, 0) to (1, 1) across the window.
pub fn World.point_at(edit self, point: Vec2) {
  @aim = @game.terrain.nearest_on_face(@framing.place(point))
}

// The arrow keys move the aim by this many cells, in the window's directions.
pub fn World.nudge_aim(edit self, by: Vec2) {
  from = @aim.map(cell => center_of(cell)) else @spider.at
  @aim = @game.terrain.nearest_on_face(@framing.nearest_in_view(from + @framing.turn(by)))
}

pub fn World.aim_at(edit self, cell: Cell) { @aim = cell }
pub fn World.stop_aiming(edit self) { @aim = none }

pub fn World.has_reached_aim(self) -> Bool { @aim is some(cell) and @spider_is_at(cell) }

fn World.spider_is_at(self, cell: Cell) -> Bool { (@spider.at - center_of(cell)).length() < 0.1 }

pub fn World.can_roll(self) -> Bool { @order is none and @game.wheel is none }

// Sends the spider to roll from where the player is aiming, or else from where it stands.
pub fn World.roll(edit self) {
  claim if old @order is not none or old @game.wheel is not none { @order == old @order }
  claim if old @order is none and old @game.wheel is none {
    @order is not none and (old @aim is none or @order == old @aim)
  }

  if @can_roll() { @order = @aim else @game.terrain.nearest_on_face(@spider.at) }
}

pub fn World.cancel_order(edit self) { @order = none }

// The places that someone who is aiming needs to see: the aim, and the spider until it's done.
pub fn World.sights(self) -> List<Vec2> {
  if @game.wheel is not none { return [@spider.at] }
  cell = @order else @aim else return []
  [center_of(cell), @spider.at]
}

pub fn World.can_take_back(self) -> Bool { @order is not none or not @history.kept.is_empty() }

// Cancels the order if there is one, or else takes back the latest roll and aims at its cell.
pub fn World.take_back(edit self) {
  if @order.take() is not none { return }

  @aim = @history.take_back(edit @game) else return
  @cheers = Cheers(@game)
}

pub fn World.seal_history(edit self, spiders_rolls: Int) {
  proved require 0 <= spiders_rolls <= @game.rolls

  @history.seal(@game, spiders_rolls)
}

// ## Moving

// Moves everything on by one step, and then gives a moving wheel or slide up to `extra` more, while
// the day and the other creatures wait.
pub fn World.step(edit self, extra: u8 = 0) {
  // However the spider walks, the game only takes its own step. If the spider has carried out an
  // order, the wheel is then released from that very cell.
  claim if extra == 0 and @order == old @order { (old @game).leads_to(@game, none) }
  claim if extra == 0 and @order != old @order { (old @game).leads_to(@game, old @order) }
  claim @follows(old self)

  // Extra steps come to the same as waiting for that many, or until the game is still.
  claim any taken in 0..=extra {
    @plays_like((old self).after(taken + 1)) and (taken == extra or @game.is_still())
  }

  @advance()
  spec var taken = 0
  for k in 0..extra {
    invariant 0 <= taken <= k and (taken == k or @game.is_still())
    invariant identical(self, (old self).after(taken + 1)) and @follows(old self)

    if @game.is_still() { continue }
    @advance()
    spec taken += 1
  }

  @seconds += step_seconds
  @age += step
  @cheers.step(@game)
  @tracks.tread(@spider.at, @spider.footholds())
  @tracks.weather(@game.sand, step)
  @wasp.step(if @can_roll() { none } else { @spider.at }, @sky().time, step)
}

// The spider always steps with the game. If it didn't, hurrying would change how far a slide had
// got when an order was carried out.
fn World.advance(edit self) {
  @history.step(edit @game)
  if @game.wheel is some(wheel) {
    @spider.ride(wheel)
  } else if @order is some(cell) {
    @obey(cell)
  } else if @aim is some(cell) and @game.is_still() {
    @spider.run(center_of(cell), stroll, step)
  } else {
    @spider.run(copy @spider.at, 0, step)
  }
}

fn World.obey(edit self, cell: Cell) {
  proved require @game.wheel is none

  if not @spider_is_at(cell) {
    @spider.run(center_of(cell), dash, step)
  } else if @spider.fold < 1 {
    @spider.curl_up(step)
  } else {
    @history.release(edit @game, cell)
    @order = none
  }
}

// ## For claims

// This world after the game and the spider have taken some steps.
pub spec fn World.after(self, steps: Int) -> World {
  if steps <= 0 { self } else { @after(steps - 1).advanced() }
}

fn World.advanced(self) -> World {
  var later = copy self
  later.advance()
  later
}

// Whether time has done no more to the rolls than carry out the order that there was.
pub spec fn World.follows(self, earlier: World) -> Bool {
  @dune == earlier.dune
    and @games_shown == earlier.games_shown
    and @history.is_sealed_like(earlier.history)
    and if @order == earlier.order {
      @history.matches(earlier.history)
    } else {
      @order is none
        and earlier.order is some(cell)
        and @history.cells() == earlier.history.cells() + [cell]
    }
}

// Whether two worlds differ only in what's for show, such as the time of day and the wasp.
pub spec fn World.plays_like(self, other: World) -> Bool {
  @dune == other.dune
    and identical(@game, other.game)
    and identical(@history, other.history)
    and identical(@spider, other.spider)
    and identical(@framing, other.framing)
    and @aim == other.aim
    and @order == other.order
}

// What's for show never affects the play, so worlds that play alike go on doing so.
pub proof fn steps_keep_play_alike(world: World, other: World) {
  require world.plays_like(other)

  spec a = world.advanced()
  spec b = other.advanced()
  claim a.plays_like(b)

  prove a.order == b.order
  prove identical(a.game, b.game)
  prove identical(a.spider, b.spider)
  prove identical(a.history, b.history)
}
