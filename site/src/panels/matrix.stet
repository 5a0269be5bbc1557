// The table of who hears what, where she also says who should.
import fields
import icons { Icon }
import page
import extra/data_table
import widgets/menus
import ../rules/gear { Listener, SoundId, Wish }
import ../rules/hearing { Hearing, max_paths }
import ../rules/highlight
import ../state/focus
import ../state/plan
import ../symbols { node_icon }

data Row { id: SoundId, name: Text }
pub Row is fields.Fields

fn columns() -> List<data_table.Column> {
  listeners = Listener.all.map(it => data_table.column(it.name, it.label, has_data: false))
  [data_table.column("name", "Sound", sortable: false)] + listeners
}

pub view Matrix() {
  live rows = plan.rig.gear.sounds.map((id, sound) => Row { id, name: sound.name })
  live table = data_table.table(@rows, row => "{row.id}", columns())

  <data_table.Table
    table={@table}
    label="Who hears what"
    empty="Add a sound to either computer, and it will show here."
    cards={false}
    class="matrix"
  >
    view cell(row, field) {
      if Listener.from_name(field) is some(listener) {
        if plan.report.hearing(row.id, listener) is some(hearing) { <Cell hearing={hearing}/> }
      } else {
        <span class="name sound-{row.id}">
          <Icon name={node_icon(plan.rig.gear, :sound(row.id))}/>{row.name}
        </span>
      }
    }
  </data_table.Table>
}

table wish_label(wish: Wish) -> Str {
  :hear     => "Wanted"
  :not_hear => "Unwanted"
  :either   => "Either way"
}

fn outcome(hearing: Hearing, howls: Bool) -> Text {
  if hearing.has(:muted_leak) { return "Muted" }
  if not hearing.is_heard() {
    return if hearing.has(:silence) { "Missing" } else { "Silent" }
  }

  is_leak = hearing.has(:leak) or hearing.has(:private_leak)
  word = if howls {
    "Howl"
  } else if hearing.has(:echo) {
    "Echo"
  } else if is_leak {
    "Leak"
  } else {
    "Hears"
  }

  copies = hearing.paths.size
  if copies == 1 {
    word
  } else {
    "{word} ×{copies}{if copies >= max_paths { "+" } else { "" }}"
  }
}

view Cell(hearing: Hearing) {
  (sound, listener, wish) = (hearing.sound, hearing.listener, hearing.wish)
  howls = plan.report.howls(hearing.id, listener)
  is_barred = sound.is_barred_from(listener)
  lit = highlight.along(hearing.paths, [hearing.id])

  <div
    class="cell"
    data-cell="{sound.name}: {listener.label}"
    class.heard={hearing.is_heard()}
    class.wrong={not hearing.faults().is_empty()}
    class.urgent={howls or hearing.has(:private_leak) or hearing.has(:muted_leak)}
    on.pointerenter={if hearing.is_heard() { focus.hover(lit) }}
    on.pointerleave={focus.stop_hovering()}
    on.focusin={if hearing.is_heard() and page.exists(":focus-visible") { focus.tab_to(lit) }}
    on.focusout={focus.tab_away()}
  >
    <menus.Menu class="plain tile">
      view label() {
        <b>{outcome(hearing, howls)}</b>
        <small>
          if is_barred { <Icon name={icons.lock}/> } {wish_label(wish)}
        </small>
      }
      if is_barred {
        <menus.MenuItem disabled>
          if listener.is_public {
            "A private sound is never wanted here"
          } else {
            "Teammates never want their own voices back"
          }
        </menus.MenuItem>
      } else {
        for choice in Wish.all {
          <menus.RadioItem
            checked={choice == wish}
            on.click={plan.change(rig => rig.set_wish(plan.shown, hearing.id, listener, choice))}
          >
            {wish_label(choice)}
          </menus.RadioItem>
        }
      }
    </menus.Menu>
  </div>
}
