// The replacement for the C module's profile upkeep. Rounding and forgotten shops make it
// impossible to subtract a purchase from a profile, so a card keeps its purchases and some
// checkpoints, and rebuilds the profile when one of the purchases turns out to be fraud.

import ./legacy { Assessment, Decision, Legacy }
import ./profile { Profile, Purchase }

const checkpoint_interval = 32

pub data Entry {
  id: u64,
  purchase: Purchase,
  decision: Decision,   // What was decided at the time. A rebuild never changes this.
  hindsight: Decision,  // What would have been decided without the fraud that's known by now.
  is_fraud: Bool = false,
}

pub fn Entry.is_learned(self) -> Bool {
  @decision == :approved and @hindsight == :approved and not @is_fraud
}

pub type Card {
  pub readonly profile: Profile = Profile {},
  pub readonly entries: List<Entry> = [],
  // Checkpoint n is the profile just before entry n * checkpoint_interval.
  checkpoints: List<Profile> = [],
}

pub fn Card.new() -> Card { Card {} }

// Scores a purchase, and then learns it if it's approved.
pub fn Card.authorize(edit self, id: u64, purchase: Purchase) -> Assessment {
  assessment = Legacy.score(@profile, purchase)
  @append(Entry { id, purchase, decision: assessment.decision, hindsight: assessment.decision })
  assessment
}

// Rebuilds the profile without the entry at this position. The later purchases are scored again,
// since the fraud may be why one was approved. Returns those for which hindsight has changed.
pub fn Card.report_fraud(edit self, position: Size) -> List<Entry> {
  require position < @entries.size

  var undone = @rewind(position / checkpoint_interval)
  undone[position % checkpoint_interval].is_fraud = true

  var revised = List<Entry>()
  for earlier in undone {
    entry = Entry { ..earlier, hindsight: Legacy.score(@profile, earlier.purchase).decision }
    if entry.hindsight != earlier.hindsight and not entry.is_fraud { revised.push(entry) }
    @append(entry)
  }

  revised
}

fn Card.append(edit self, entry: Entry) {
  if @entries.size % checkpoint_interval == 0 { @checkpoints.push(@profile) }
  @entries.push(entry)
  if entry.is_learned() { @profile = @profile.with_purchase(entry.purchase) }
}

// Puts the card back as it was at a checkpoint, and returns the entries that came after it.
fn Card.rewind(edit self, checkpoint: Size) -> List<Entry> {
  @profile = @checkpoints[checkpoint]
  @checkpoints.truncate(checkpoint)
  @entries.split_off(checkpoint * checkpoint_interval)
}
