// A map of kinds of visitor, with a row for each region and a square for each device and customer.
import icons { Icon }
import ../../share/audience { Customer, Device, Visitor }
import ../../share/region { Region }

pub view AudienceGrid(label: Str, regions: [Region], square: view(Visitor)) {
  <table class="audience-grid" aria-label={label}>
    <thead>
      <tr>
        <td rowspan="2"></td>
        for device in Device.all {
          <th colspan="2" scope="colgroup"><DeviceIcon device={device}/>" {device.label}"</th>
        }
      </tr>
      <tr>
        for _device in Device.all {
          for customer in Customer.all { <th scope="col">{customer.label}</th> }
        }
      </tr>
    </thead>
    <tbody>
      for place in regions {
        <tr>
          <th scope="row">{place.name}</th>
          for device in Device.all {
            for customer in Customer.all {
              <td>square(Visitor { region: place.id, device, customer })</td>
            }
          }
        </tr>
      }
    </tbody>
  </table>
}

pub view DeviceIcon(device: Device) {
  match device {
    :desktop => <Icon name={icons.monitor}/>
    :tablet => <Icon name={icons.tablet}/>
    :phone => <Icon name={icons.smartphone}/>
  }
}

// The square for a kind of visitor who wasn't asked for.
pub view UnaskedSquare() {
  <span class="square" role="img" aria-label="Not requested">"·"</span>
}
