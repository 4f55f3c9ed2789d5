// A stand-in for the C library, whose delays and failures take simulated time. The real one still
// loads the background, which has to be the 4x3 aisle.
import sim
import ./background { Background, Model, Rebuild }
import ./frame { Frame }

// What a comparison does. Only the aisle's first cell is ever occupied.
pub type Reply = nobody | someone | unused_bit_set | short_mask | crash

// A frame that tells the stand-in what to do with it. Its first depth is the time in milliseconds,
// and its second is the reply.
pub fn frame_for(reply: Reply, time: Duration = 0s) -> Text {
  "4x3 {time.ms()} {Int(reply)} 1 1 1 1 1 1 1 1 1 1\n"
}

// Between these times, every call meets the symptom. Then the library is back, with no rebuild.
pub data Outage { symptom: Symptom, starts_at: MonotonicTime, ends_at: MonotonicTime }
pub type Symptom = hangs | refuses_rebuilds | loses_rebuilds

// Outside an outage, it needs a rebuild only after a crash. The first `rebuilds_to_lose` are lost,
// and any other that begins before `file_back_at` is refused.
pub shared type FakeLibrary {
  pub outage: Outage? = none,
  pub starts_crashed: Bool = false,
  pub rebuilds_to_lose: Int = 0,
  pub file_back_at: MonotonicTime? = none,
  pub rebuild_time: Duration = 0s,  // for one that succeeds
  pub failure_time: Duration = 0s,  // for one that's lost or refused
}

pub FakeLibrary is Background {
  forward learn, end_process, load, grid

  fn compare(self, _model: Model, frame: Frame, _dropout: u16) -> Background.compare {
    time = Duration.from_ms(frame.depths[0])
    reply = Reply.all[frame.depths[1]]
    @suffer_outage()
    Past.note_comparison(Comparison { ends_at: Clock.monotonic() + time, reply })
    Sim.delay(time.ms())
    match reply {
      :nobody => :ok([0, 0])
      :someone => :ok([0x80, 0])
      :unused_bit_set => :ok([0x80, 1])
      :short_mask => :ok([0x80])
      :crash => panic("the library crashed")
    }
  }

  fn wait_until_idle(self, _model: Model) -> Background.wait_until_idle {
    @suffer_outage()
    if Past.latest_comparison() is some(latest) { delay_until(latest.ends_at) }
    if not @has_crashed() { return :ok(none) }

    is_file_away = @file_back_at is some(back_at) and Clock.monotonic() < back_at
    if @has_rebuilds_to_lose() or is_file_away { panic("the rebuild failed") }
    Sim.delay(@rebuild_time.ms())
    :ok(Rebuild { refusal: none, name_leads_elsewhere: false })
  }

  // A panic can't be delayed, so this call, which follows each one, takes the failure's time.
  fn refused_rebuild(self) -> Background.refused_rebuild {
    Sim.delay(@failure_time.ms())
    if @outage?.symptom == :loses_rebuilds or @has_rebuilds_to_lose() {
      Past.note_lost_rebuild()
      return :ok(none)
    }

    :ok(Rebuild { refusal: :changed, name_leads_elsewhere: false })
  }
}

fn FakeLibrary.suffer_outage(self) {
  outage = @outage else return
  if not (outage.starts_at <= Clock.monotonic() < outage.ends_at) { return }
  match outage.symptom {
    :hangs => delay_until(outage.ends_at)
    :refuses_rebuilds | :loses_rebuilds => panic("the rebuild failed")
  }
}

fn FakeLibrary.has_crashed(self) -> Bool {
  if Past.latest_comparison() is some(latest) { latest.reply is :crash } else { @starts_crashed }
}

fn FakeLibrary.has_rebuilds_to_lose(self) -> Bool { Past.lost_rebuilds() < @rebuilds_to_lose }

fn delay_until(end: MonotonicTime) { Sim.delay(max((end - Clock.monotonic()).ms(), 0)) }

// What has happened to the stand-in so far. It's kept apart, since a method that edits can't panic.
pub shared port Past = Events {
  latest_comparison,
  lost_rebuilds,
  note_comparison,
  note_lost_rebuild,
}

pub data Comparison { ends_at: MonotonicTime, reply: Reply }
pub type Events { pub latest: Comparison? = none, pub lost_count: Int = 0 }

pub fn Events.latest_comparison(self) -> Comparison? { @latest }
pub fn Events.lost_rebuilds(self) -> Int { @lost_count }
pub fn Events.note_comparison(edit self, comparison: Comparison) { @latest = comparison }
pub fn Events.note_lost_rebuild(edit self) { @lost_count += 1 }
