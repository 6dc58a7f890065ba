// Draws a clerk. His head is around (0, -14), his neck is at (0, -2) and his feet are at y = 44.
import markup
import ../game { ClerkId, team_of }
import ../notation
import ./acting { Acting, Pose }
import ./neon
import ./track

// As on a real sign, each pose has two sets of tubes that light in turn.
data Frames { first: Str, second: Str, period: Int }

fn frames(pose: Pose) -> Frames {
  match pose {
    :stand => Frames {
      first: "M-7 44L0 21L7 44h5M0 21V-2M-11 21L-9 6L0 1L9 6L11 20M7 22h12v10h-12z",
      second: "M-7 44L0 21L7 44l5-4M0 21V-2M5 9L-12 12L-9 4L0 1L9 6L11 20M7 22h12v10h-12z",
      period: 1300,
    }
    :walk => Frames {
      first: "M-15 42L-6 33L0 21L10 31L13 44M0 21V-2M-14 17L-10 8L0 1L8 11L16 8",
      second: "M-3 44L0 21L6 31L-2 36M0 21V-2M-4 20L-6 10L0 1L5 11L6 20",
      period: 260,
    }
    :ride => Frames {
      first: "M-6 44L0 21L6 44M0 21V-2M-10 20L-8 6L0 1L14-4L15-26",
      second: "M-8 44L-6 32L0 21L7 32L5 44M0 21V-2M-14 16L-9 6L0 1L15-6L15-26",
      period: 900,
    }
    :tumble => Frames {
      first: "M-18 36L-8 30L0 21L12 26L12 42M0 21V-2M-20-12L-13 2L0 1L12 6L20-2",
      second: "M-12 42L-12 27L0 21L9 31L19 35M0 21V-2M-21 2L-12 7L0 1L14 0L19-14",
      period: 180,
    }
    :work => Frames {
      first: "M20 44h-5V25H0V-2M0 1L10 11L25 9M0 1L13 5L22-1",
      second: "M20 44h-5V25H0V-2M0 1L10 9L21 1M0 1L14 6L28 9",
      period: 320,
    }
    :cheer => Frames {
      first: "M20 44h-5V25H0V-2M-19-24L-14-3L0 1L14-3L19-24",
      second: "M28 32L15 25H0V-2M-25-12L-14 3L0 1L14 3L25-12",
      period: 400,
    }
    :despair => Frames {
      first: "M-9 44L-4 33L0 21L4 33L9 44M0 21V-2M-11-19L-19-4L0 2L19-4L11-19",
      second: "M-9 44L-4 33L0 21L4 33L9 44M0 21V-2M-7 26L-8 8L0 2L8 8L7 26",
      period: 1100,
    }
  }
}

fn face(pose: Pose) -> Str {
  match pose {
    :stand | :walk | :ride => "M-4-17v1M4-17v1M-3-9h6"
    :tumble => "M-4-18v2M4-18v2M-2-9a2 2 0 1 0 4 0a2 2 0 1 0-4 0"
    :work | :cheer => "M-3-17v1M5-17v1M-4-11q5 5 10 0"
    :despair => "M-6-16h3M3-16h3M-4-8q4-5 8 0"
  }
}

fn flickering(pose: Pose) -> Html {
  Frames { first, second, period } = frames(pose)
  Html.join([
    track.blinking([100, 10], period, neon.tube(first, 2.6)),
    track.blinking([10, 100], period, neon.tube(second, 2.6)),
  ])
}

// The drawings that every clerk shares.
pub fn definitions() -> List<Html> {
  head = neon.tube(neon.circle(0, -14, 11), 2.4)
  var drawings = List<Html>()
  for pose in Pose.all {
    drawings.push("""
      <g id="pose-{pose}">{flickering(pose)}{head}<path d="{face(pose)}" stroke="#fff" stroke-width="1.6"/></g>
      """)
  }

  drawings
}

fn necktie() -> Html {
  """
    <g><animateTransform attributeName="transform" type="rotate" values="-13;13;-13" calcMode="spline" keySplines=".4 0 .6 1;.4 0 .6 1" dur="1.1s" repeatCount="indefinite"/>
    <path d="M0 0L-4 20L0 26L4 20z" stroke="#fff04d" stroke-width="7" opacity=".2"/>
    <path d="M-2 0h4l-2 3L4 20L0 26L-4 20L0 3z" fill="#ffd21f" stroke="#fff9b0" stroke-width="1"/></g>
    """
}

pub fn draw(acting: Acting, id: ClerkId, length: Int, is_reflected: Bool) -> Html {
  var poses = List<Html>()
  for pose in Pose.all {
    poses.push(track.shown(acting.spans_in(pose, length), length, "<use href=\"#pose-{pose}\"/>"))
  }

  // The tie and the name turn against the body, so the tie always hangs down: over his face, if
  // he's upside down.
  upright = acting.angle.negated()
  gas = neon.gas_of(team_of(id))
  name = neon.legible(neon.label(0, 5, 14, gas, notation.name_of(id)), is_reflected)
  tie = neon.placed(0, -2, upright.moving(:rotate, length, necktie()))
  badge = neon.placed(0, -36, upright.moving(:rotate, length, name))
  body = acting.angle.moving(:rotate, length, "{poses}{tie}{badge}")
  neon.lit(gas, acting.position.moving(:translate, length, body))
}
