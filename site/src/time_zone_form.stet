// Where an editor chooses the company's time zone.
import editing { Draft }
import text_search
import widgets/combobox { Option, SelectField }
import widgets/toasts
import ../../src/time_zone

pub view TimeZoneForm(current: Text) {
  live names = Server.time_zone.choices()
  var draft = Draft.of(some(current))
  var typed = ""

  <form
    class="card"
    edits={edit @draft}
    key={1}
    on.submit={
      await Server.time_zone.set(form)
      toasts.show("The time zone is saved.", kind: :success)
    }
  >
    <h2>"When a day begins"</h2>
    <p class="muted">
      "Campaigns start and end at midnight in this time zone, in every region. "
      "Changing it can move today's date forward, but never back."
    </p>
    <div>
      <SelectField
        aria-label="Time zone"
        value={edit @draft}
        saved={as_option(current)}
        options={@names.map(all => matching(all, @typed))}
        on.search={@typed = value}
      />
    </div>
    <div><button>"Save time zone"</button></div>
  </form>
}

fn as_option(name: Str) -> Option { Option { value: name, label: name.replace("_", " ") } }

fn matching(names: [Text], typed: Str) -> List<Option> {
  var found = names.map(name => as_option(name)).filter(it => text_search.contains(it.label, typed))
  found.truncate(50)
  found
}
