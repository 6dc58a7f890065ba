// Turns a list of shots into the movements of each clerk.
import math { pi }
import ../game { Clerk, ClerkId, Game, team_of }
import ../history { Turn }
import ./layout { Stop }
import ./schedule { Shot, advance_end, step_end }
import ./track { Point, Span, Track, between }

pub type Pose = stand | walk | ride | tumble | work | cheer | despair

pub type Acting {
  id: ClerkId,
  pub readonly position: Track,
  pub readonly angle: Track,  // in degrees
  poses: List<(Int, Pose)>,   // each with the time at which it begins
}

pub fn Acting.new(start: Game, id: ClerkId, shots: [Shot]) -> Acting {
  clerk = start.roster[id]
  var acting = Acting {
    id,
    position: Track.new(layout.spot(start, id, clerk)),
    angle: Track.new(angle_of(clerk)),
    poses: [(0, resting_pose(clerk))],
  }

  for shot in shots {
    match shot {
      :cut(at, game) => acting.cut(at, game)
      :play(span, turn) => {
        acting.step(Span { from: span.from, to: step_end(span) }, turn)
        acting.ride(Span { from: step_end(span), to: advance_end(span) }, turn)
        acting.react(advance_end(span), turn.after())
      }
    }
  }

  acting
}

pub fn Acting.spans_in(self, pose: Pose, length: Int) -> List<Span> {
  var spans = List<Span>()
  for i, (from, held) in @poses {
    to = if @poses.get(i + 1) is some((next, _)) { next } else { length }
    if held == pose and from < to { spans.push(Span { from, to }) }
  }

  spans
}

fn angle_of(clerk: Clerk) -> Point {
  Point { x: if clerk.is_upside_down { 180 } else { 0 } }
}

fn resting_pose(clerk: Clerk) -> Pose {
  match clerk.place {
    :landing => :stand
    :cabin(_) => :ride
    :desk => :work
  }
}

fn Acting.cut(edit self, at: Int, game: Game) {
  clerk = game.roster[@id]
  @position.jump(at, layout.spot(game, @id, clerk))
  @angle.jump(at, angle_of(clerk))
  @poses.push((at, resting_pose(clerk)))
  @react(at, game)
}

// In a squeeze, the newcomer walks up first, and then the earliest rider flies out.
fn Acting.step(edit self, span: Span, turn: Turn) {
  clerk = turn.before.after_step(turn.move)[@id]
  goal = layout.spot(turn.before, @id, clerk)
  ejected = turn.before.ejected_by(turn.move)
  bump = (span.from + span.to) / 2
  if @id == turn.move.clerk {
    arrival = if ejected is none { span.to } else { bump }
    @position.glide(span.from, arrival, goal)
    @poses.push((span.from, :walk))
    @poses.push((arrival, resting_pose(clerk)))
  } else if ejected == @id {
    origin = @position.value_at(bump)
    hop = if clerk.is_upside_down { 22.0 } else { -22.0 }
    @position.follow(bump, span.to, fraction => {
      flat = between(origin, goal, fraction)
      track.point(F64(flat.x), F64(flat.y) + hop * (pi * fraction).sin())
    })

    @poses.push((bump, :tumble))
    @poses.push((span.to, resting_pose(clerk)))
  } else {
    // A rider who has become the earliest shuffles across his cabin.
    @position.glide((span.from + bump) / 2, bump, goal)
  }
}

fn Acting.ride(edit self, span: Span, turn: Turn) {
  game = turn.before
  clerk = game.after_step(turn.move)[@id]
  :cabin(shaft) = clerk.place else return
  stop = Stop { floor: clerk.floor, shaft }
  offset = layout.rider_offset(game, stop, clerk.is_second)
  stop.carry(edit @position, game.building, offset, span.from, span.to)
  if stop.is_before_top(game.building) {
    @angle.glide(span.from, span.to, Point { x: angle_of(clerk).x + 180 })
    @angle.jump(span.to, angle_of(turn.after().roster[@id]))
    @poses.push((span.from, :tumble))
    @poses.push((span.to, :ride))
  }
}

fn Acting.react(edit self, at: Int, game: Game) {
  winner = game.winner() else return
  if game.roster[@id].place is :desk {
    if winner == team_of(@id) { @poses.push((at, :cheer)) }
  } else if winner != team_of(@id) {
    @poses.push((at, :despair))
  }
}
