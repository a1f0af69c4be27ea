// Runs generated histories on the whole server and on a plain model, which is written from NOTES.md
// and shares no logic with it. The model's days are those of March 2027.
import server/scenarios { TestClient, kill, start, wait }
import ../share/audience { Device }
import ../share/period { Day }
import ./account { signed_in }
import ./helpers { accepting, cancel_as, europe, in_march, march, open_office }
import ./main { play }
import ./quote { Quote }
import ./time_zone { move_to }

with scenarios

// With so few days, shares and kinds of visitor, most requests meet an earlier one.
type Few = Int where 0 <= it <= 2
type Person = ann | bo | editor

table Share | percent: Int {
  small     | 40
  half      | 50
  large     | 60
}

table Zone | id: Str              | hours: Int {
  utc      | "UTC"                | 0
  west     | "Pacific/Pago_Pago"  | -11
  east     | "Pacific/Kiritimati" | 14
}

type Reach = phones | tablets | both

table Reach.devices(self) -> List<Device> {
  :phones  => [:phone]
  :tablets => [:tablet]
  :both    => [:tablet, :phone]
}

table Start | days_ahead: Int {
  today     | 0
  tomorrow  | 1
  later     | 2
  yesterday | -1
}

data Wish { by: Person, start: Start, extra_days: Few, share: Share, reach: Reach }
type Event = cancel(Person, Few) | wait_15_hours | move(Zone) | restart

// Each step is a request, and then something else that happens.
type History = List<(Wish, Event)> where it.size <= 10

// `end` is the first day on which it doesn't run.
data Entry { id: Text = "", wish: Wish, first: Int, end: Int, is_canceled: Bool = false }

fn Entry.runs(self, device: Device, day: Int) -> Bool {
  @wish.reach.devices().has(device) and @first <= day < @end
}

fn Entry.days(self) -> List<Int> { List.filled_by(@end - @first, i => @first + i) }

data Model { entries: List<Entry> = [], utc_hours: Int = 9, zone: Zone = :utc, today: Int = 1 }

fn Model.load(self, device: Device, day: Int) -> Int {
  @entries.filter(it => it.runs(device, day)).sum(it => it.wish.share.percent)
}

fn Model.oversold_days(self, wanted: Entry, devices: [Device]) -> List<Int> {
  wanted.days().filter(day => devices.any(it => @load(it, day) + wanted.wish.share.percent > 100))
}

fn of_march(day: Day) -> Int { day - in_march(1).day_number() + 1 }

fn Model.request(edit self, user: TestClient, wish: Wish) {
  first = max(1, @today + wish.start.days_ahead)
  wanted = Entry { wish, first, end: first + wish.extra_days + 1 }
  request = march(first, wanted.end - 1, wish.share.percent, [europe], wish.reach.devices(), [:new])
  asking = Server.quote.for_request(request)
  if first < @today {
    expect user.send(asking) fails e and e.message == "The first day has already passed."
    return
  }

  answer = user.send(asking)
  @check_explanation(wanted, answer)
  free = wish.reach.devices().filter(it => @oversold_days(wanted, [it]).is_empty())
  expect answer.offer.audience.map(it => it.device) == free
  if Reach.all.first_where(it => it.devices() == free) is some(reach) {
    id = user.send(accepting(answer.offer))
    @entries.push(Entry { ..wanted, id, wish: Wish { ..wish, reach } })
  } else {
    expect user.send(accepting(answer.offer)) fails e and e.message.starts_with("All of that")
  }
}

fn Model.check_explanation(self, wanted: Entry, answer: Quote) {
  devices = wanted.wish.reach.devices()
  expect answer.rooms.map(it => (it.visitor.device, some(it.percent)))
    == devices.map(it => (it, wanted.days().map(day => 100 - @load(it, day)).min()))

  runs = answer.clashes.flat_map(it => it.days)
  expect runs.flat_map(
    run => List.filled_by(run.last - run.first + 1, i => of_march(run.first) + i)
  ) == @oversold_days(wanted, devices)

  rivals = @entries.filter(entry => {
    devices.any(it => @oversold_days(wanted, [it]).any(day => entry.runs(it, day)))
  })

  expect answer.rivals.map(it => it.id) == rivals.map(it => it.id)

  var moved = copy wanted
  while not @oversold_days(moved, devices).is_empty() {
    (moved.first, moved.end) = (moved.first + 1, moved.end + 1)
  }

  expect answer.later_fit.map(it => (of_march(it.first), of_march(it.last)))
    == if moved == wanted { none } else { some((moved.first, moved.end - 1)) }
}

fn Model.cancel(edit self, user: TestClient, by: Person, at: Int) {
  entry = @entries[at]
  if (by == entry.wish.by or by is :editor) and not entry.is_canceled and @today < entry.end {
    cancel_as(user, entry.id)
    @entries[at] = Entry { ..entry, end: @today, is_canceled: true }
  } else {
    expect cancel_as(user, entry.id) fails e and e.kind is :forbidden
  }
}

fn Model.check_screens(self, user: TestClient) {
  expect user.send(Server.account.me()).today == in_march(@today)
  for device in Reach.both.devices() {
    month = user.send(Server.calendar.month(none, europe, device, none))
    expect month.regions[0].days.map(it => it.percent)
      == List.filled_by(31, i => @load(device, i + 1))
    drawn = @entries.filter(it => it.runs(device, it.first)).sorted_by(it => it.first)
    expect month.bars.map(it => (it.summary.id, of_march(it.days.first), of_march(it.days.last)))
      == drawn.map(it => (it.id, it.first, it.end - 1))

    mix = user.send(Server.preview.mix(none, europe, device, :new)) else panic("Europe is listed")
    shown = @entries.filter(it => it.runs(device, @today)).sorted_by(it => -it.wish.share.percent)
    expect mix.campaigns.map(it => it.id) == shown.map(it => it.id)
  }
}

test "the server agrees with a plain model" (history: History) {
  set_time_limit(5m)
  play(() => {
    (ann, bo) = open_office()
    users = [ann, bo, signed_in("editor")]
    var model = Model {}
    for (wish, event) in history {
      model.request(users[Int(wish.by)], wish)
      match event {
        :cancel(by, back) => if back < model.entries.size {
          model.cancel(users[Int(by)], by, model.entries.size - 1 - back)
        }
        :wait_15_hours => {
          wait(15h)
          model.utc_hours += 15
        }
        :move(zone) => {
          move_to(zone.id)
          model.zone = zone
        }
        :restart => {
          kill()
          start([])
        }
      }

      model.today = max(model.today, 1 + (model.utc_hours + model.zone.hours).floor_div(24))
      model.check_screens(users[0])
    }
  })
}
