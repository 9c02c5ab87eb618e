// The last figure, in which the reader can change everything.
import icons { Icon }
import extra/sortable { Sortable }
import widgets/tabs
import widgets/toasts
import ./address { is_link_damaged, linked_scene, remember, wait_for_return }
import ./box { Box, Kind, Setting }
import ./cards { Card }
import ./figure { Figure }
import ./lesson { Examples }
import ./placing { Justify }
import ./player { playable }
import ./real_row { RealRow }
import ./row { widest_gap }
import ./scene { Scene }
import ./scenes
import ./slider { Slider }
import ./typing { leave_field }
import ./width_map { WidthMap }

table Panel | label: Str {
  boxes     | "The boxes"
  marks     | "The marks"
  css       | "The CSS"
}

pub view Sandbox() {
  var panel = Panel.boxes
  live remembered = linked_scene() else scenes.article
  live state = playable(@remembered)

  // Back can put an older row in the address, so this follows the address as well as the scene.
  task keep_in_address {
    restart on @state.scene, @remembered

    if @state.scene == @remembered { return }
    await wait_for_return()
    remember(@state.scene)
  }

  fn start_from(starter: Scene) {
    offer_back(@state.scene)
    @state.slide_to(starter)
  }

  fn replace_row(next: Scene) {
    offer_back(@state.scene)
    @state.show(next)
  }

  // A starter needs no Undo, since it has a button of its own.
  action offer_back(lost: Scene) {
    overlap if running

    if scenes.starters.any(each => each.scene.at(lost.container) == lost) { return }
    if await toasts.show_with_button("Your row was replaced.", "Undo") { replace_row(lost) }
  }

  if is_link_damaged() {
    <p class="alert warning">"The row in that link couldn’t be read, so here’s a fresh one."</p>
  }
  <Figure state={@state} has_ticks={true}>
    view above() {
      <Examples shown={@state.scene} examples={scenes.starters} on.pick={start_from(value)}/>
    }
    <div class="panel-bar">
      <tabs.Tabs
        id="panels"
        aria-label="Your row"
        items={Panel.all}
        selected={@panel}
        on.select={@panel = value}
      >
        view label(each) { {each.label} }
      </tabs.Tabs>
      <button class="ghost small" on.click={address.copy_link(@state.scene)}>
        <Icon name={icons.link}/>"Copy a link"
      </button>
    </div>
    <tabs.Panel id="panels" class="panel">
      match @panel {
        :boxes => {
          <RowSettings state={@state}/>
          <BoxEditors state={@state} on.replace={replace_row(value)}/>
        }
        :marks => <WidthMap state={@state}/>
        :css => <RealRow scene={@state.scene}/>
      }
    </tabs.Panel>
  </Figure>
}

view RowSettings(state: playable) {
  <div class="row-settings">
    <label class="gap">
      "Gap"
      <Slider
        label="Gap"
        number={state.scene.gap}
        most={widest_gap}
        on.slide={state.show(Scene { ..state.scene, gap: value })}
      />
      <b>"{state.scene.gap} px"</b>
    </label>
    <label class="switch">
      <input
        type="checkbox"
        role="switch"
        checked={state.scene.wraps}
        on.change={state.show(Scene { ..state.scene, wraps: checked })}
      />
      "Wrap"
    </label>
    <LeftoverSetting state={state}/>
    <div class="shelf">
      for kind in Kind.all {
        if state.scene.has(kind) { continue }
        <button
          class="small kind-{kind.name}"
          on.click={state.show(
            state.scene.with_box(Box { kind, preferred: 100 }, state.scene.boxes.size)
          )}
        >
          <Icon name={icons.plus}/>"Add {kind.label}"
        </button>
      }
    </div>
  </div>
}

view LeftoverSetting(state: playable) {
  live is_idle = state.scene.justify != :end and state.lines.all(line => line.end.spare() == 0)

  <div class="justify" role="group" aria-label="Leftover space">
    <span aria-hidden="true">"Leftover space"</span>
    <div class="segmented">
      for justify in Justify.all {
        <button
          class="small"
          aria-pressed={state.scene.justify == justify}
          on.click={state.show(Scene { ..state.scene, justify })}
        >
          {justify.label}
        </button>
      }
    </div>
    <p class="idle" role="status">
      if @is_idle { "No space is left over, so this does nothing here." }
    </p>
  </div>
}

view BoxEditors(state: playable, on.replace: Scene) {
  action remove(box: Box) {
    overlap if running

    index = state.scene.boxes.find(box) else return
    state.show(state.scene.without_box(box.kind))
    if not await toasts.show_with_button("{box.name()} was removed.", "Undo") { return }
    if not state.scene.has(box.kind) { return state.show(state.scene.with_box(box, index)) }

    // Another of its kind has been added since, and has to give up its place.
    boxes = state.scene.boxes.map(other => if other.kind == box.kind { box } else { other })
    await on.replace(Scene { ..state.scene, boxes })
  }

  // A finger drags a card without taking the focus, so a typed number is still in its field.
  fn reorder(move: sortable.Move<Kind>) {
    leave_field()
    var boxes: List<Box> = state.scene.boxes
    move.apply(edit boxes, box => box.kind)
    state.show(Scene { ..state.scene, boxes })
  }

  <Sortable
    class="box-cards editors"
    items={state.scene.boxes}
    id={box => box.kind}
    name={box => box.name()}
    label="Your boxes"
    flow={:across}
    by_handle_only={true}
    on.move={reorder(value)}
  >
    view row(box) {
      <Card
        kind={box.kind}
        lines={state.lines}
        knobs={[:preferred, :minimum, :maximum, :appetite, :give]}
        inside={[:content, :word, :padding]}
        on.adjust={state.adjust(value)}
      >
        <button
          class="ghost icon small"
          aria-label="Remove {box.name()}"
          disabled={state.scene.boxes.size == 1}
          on.click={remove(box)}
        >
          <Icon name={icons.x}/>
        </button>
      </Card>
    }
  </Sortable>
}
