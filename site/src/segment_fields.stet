// The fields that choose an audience by region, device and customer.
import text_search
import widgets/combobox { MultiSelect, Option }
import ../../share/audience { Customer, Device, Segment }
import ../../share/region { Region }

pub view SegmentFields(edit segment: Segment, listed: [Region]) {
  <RegionPicker ids={edit @segment.regions} listed={listed}/>
  <fieldset>
    <legend>"Devices"</legend>
    <div class="row" style.gap="1.25rem">
      for device in Device.all {
        <label>
          <input
            type="checkbox"
            checked={@segment.devices.has(device)}
            on.change={set_chosen(edit @segment.devices, device, checked)}
          />
          {device.label}
        </label>
      }
    </div>
  </fieldset>
  <fieldset>
    <legend>"Customers"</legend>
    <div class="row" style.gap="1.25rem">
      for customer in Customer.all {
        <label>
          <input
            type="checkbox"
            checked={@segment.customers.has(customer)}
            on.change={set_chosen(edit @segment.customers, customer, checked)}
          />
          {customer.label}
        </label>
      }
    </div>
  </fieldset>
}

fn set_chosen<T: Equal + Copy + Owned>(edit chosen: List<T>, choice: T, is_chosen: Bool) {
  chosen.retain(other => other != choice)
  if is_chosen { chosen.push(choice) }
}

view RegionPicker(edit ids: List<Int>, listed: [Region]) {
  var typed = ""
  live open = listed.filter(it => not it.is_retired)
  live has_all = @open.all(it => @ids.has(it.id))

  <div class="stack" style.gap="0.35rem">
    <div class="row">
      <label for="regions">"Regions"</label>
      <button
        type="button"
        class="link end"
        on.click={@ids = if @has_all { [] } else { @open.map(it => it.id) }}
      >
        if @has_all { "Clear" } else { "Choose all" }
      </button>
    </div>
    <MultiSelect
      id="regions"
      placeholder="Add a region"
      chosen={listed.filter(it => @ids.has(it.id)).map(as_option)}
      options={@open.filter(it => text_search.contains(it.name, @typed)).map(as_option)}
      on.search={@typed = value}
      on.change={@ids = value.filter_map(option => option.value.to_int())}
    />
  </div>
}

fn as_option(place: Region) -> Option { Option { value: "{place.id}", label: place.name } }
