// The list of regions, which only an editor can change.
import editing { Draft }
import locale
import ../../share/period { Day, date_of }
import ../../share/region { Region, RegionId }
import ../../src/account
import ../../src/regions
import ../../src/time_zone
import ./layout { Shell }
import ./time_zone_form { TimeZoneForm }

view RegionsScreen() at "/regions" in Shell {
  live me = await Server.account.me()
  live listed = await Server.regions.list()
  live last_days = await Server.regions.still_booked()
  live zone = await Server.time_zone.current()

  <title>"Regions"</title>
  <header>
    <hgroup>
      <h1>"Regions"</h1>
      <p>"Each visitor belongs to exactly one region, so list ones that don't overlap."</p>
    </hgroup>
  </header>
  <div class="columns">
    <RegionList listed={@listed} last_days={@last_days} may_change={@me.is_editor}/>
    if @me.is_editor { <div><TimeZoneForm current={@zone}/></div> }
  </div>
}

view RegionList(listed: [Region], last_days: Map<RegionId, Day>, may_change: Bool) {
  <div class="card stack wide">
    if may_change { <NewRegionForm/> }
    if listed.is_empty() {
      <p class="empty">"No regions yet. Marketers can book as soon as there's one."</p>
    } else {
      <ul class="list">
        for place in listed {
          <RegionRow place={place} booked_until={last_days.get(place.id)} may_change={may_change}/>
        }
      </ul>
      <small class="muted">
        "A retired region takes no new bookings. Campaigns that already reach it run on."
      </small>
    }
  </div>
}

view NewRegionForm() {
  <form
    class="row"
    on.submit={
      await Server.regions.add(form)
      form.reset()
    }
  >
    <div><input name="name" aria-label="New region" placeholder="Such as Europe" required/></div>
    <button class="primary">"Add region"</button>
  </form>
}

view RegionRow(place: Region, booked_until: Day?, may_change: Bool) {
  var is_renaming = false

  <li tabindex="-1">
    if @is_renaming {
      <RenameForm place={place} on.close={@is_renaming = false}/>
    } else {
      <div><strong class.muted={place.is_retired}>{place.name}</strong></div>
      if place.is_retired { <span class="badge">"Retired"</span> }
      if may_change {
        <button class="ghost" aria-label="Rename {place.name}" on.click={@is_renaming = true}>
          "Rename"
        </button>
        verb = if place.is_retired { "Restore" } else { "Retire" }
        <button
          class="ghost"
          aria-label="{verb} {place.name}"
          on.click={await Server.regions.set_retired(place.id, not place.is_retired)}
        >
          {verb}
        </button>
      }
    }
    if booked_until is some(day) {
      <p class="still-booked">
        <span class="warning">"Still booked until {locale.date(date_of(day))}"</span>
        <span class="muted">"A region that overlaps it could be oversold until then."</span>
      </p>
    }
  </li>
}

view RenameForm(place: Region, on.close) {
  var draft = Draft.of(place.name)

  <form
    class="row"
    edits={edit @draft}
    key={place.id}
    on.submit={
      await Server.regions.rename(place.id, form)
      on.close()
    }
  >
    <div><input aria-label="Name" value={edit @draft} required autofocus/></div>
    <button class="primary">"Save"</button>
    <button type="button" on.click={on.close()}>"Cancel"</button>
  </form>
}
