// The state of one figure. Every change goes through `show`, which stops whatever is playing.
import ./box { Kind, Setting, narrowest, widest }
import ./marks { marks_of }
import ./row { Container }
import ./scale { Scale }
import ./scene { Adjustment, Scene }

// The animation in rounds.css takes this long too.
const round_time = 1800ms
const glide_milliseconds = 600.0

// The knob that was last to change the boxes, and the scene as that knob first found it.
data Turn { kind: Kind, setting: Setting, from: Scene }

pub helper playable(start: Scene) {
  pub var scene: Scene = start
  var turn: Turn? = none

  // The round that's being replayed, counted from 0.
  pub var replayed: Int? = none

  pub live lines = @scene.lines()
  pub live round_count = @lines.map(line => line.rounds.size).max() else panic("a scene has a line")

  // This leaves out the container's width, so a drag doesn't redo the work that's based on it.
  pub live row = @scene.at(widest)
  pub live scale = Scale(@row)
  pub live marks = marks_of(@row)

  pub fn show(next: Scene) {
    glide.stop()
    stop_replay()
    if next.boxes != @scene.boxes { @turn = none }
    @scene = next
  }

  pub fn resize(width: Int) { show(@scene.at(width.clamp(narrowest, widest))) }

  // A number that a knob has pushed along goes back when that knob does. Auto leaves it where it
  // is.
  pub fn adjust(change: Adjustment) {
    (kind, setting) = (change.kind, change.setting)
    from = match @turn {
      some(turn) if turn.kind == kind and turn.setting == setting and change.value is not none =>
        turn.from
      else => @scene
    }

    show(Scene { ..@scene, boxes: from.adjusted(change).boxes })
    @turn = Turn { kind, setting, from }
  }

  // The boxes change at once, and the edge slides to its new place.
  pub fn slide_to(next: Scene) {
    if Window.matches_media("(prefers-reduced-motion: reduce)") { return show(next) }
    show(next.at(@scene.container))
    glide(@scene.container, next.container)
  }

  action glide(from: Container, to: Container) {
    restart if running

    began = await Window.next_frame()
    while @scene.container != to {
      progress = min((await Window.next_frame() - began) / glide_milliseconds, 1.0)
      eased = progress * progress * (3.0 - 2.0 * progress)
      @scene.container =
        (F64(from) + F64(to - from) * eased).round().to_int_clamped(narrowest, widest)
    }
  }

  pub action replay() {
    restart if running

    await until not glide.running
    for round in 0..@round_count {
      @replayed = round
      await sleep(round_time)
    }

    @replayed = none
  }

  pub fn stop_replay() {
    replay.stop()
    @replayed = none
  }
}
