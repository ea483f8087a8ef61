// The replacement for the C module's profile upkeep. Rounding and forgotten shops make it
// impossible to subtract a purchase from a profile, so a card keeps its purchases and some
// checkpoints. It rebuilds the profile when a ruling learns or unlearns one of the purchases, and
// just records any other ruling.

import ./legacy { Assessment, Decision, Legacy }
import ./profile { Profile, Purchase }
import ./scoring { Verdict, judge }

const checkpoint_interval = 32

// How an investigation of a purchase ended.
pub type Ruling = fraud | genuine

pub data Entry {
  id: u64,
  purchase: Purchase,
  decision: Decision,      // What was decided at the time. A rebuild never changes this.
  verdict: Verdict,        // The latest scoring, which goes by the rulings so far.
  ruling: Ruling? = none,  // The latest one. A purchase that has none is open.
}

// What would have been decided, had the rulings on the earlier purchases been known.
pub fn Entry.hindsight(self) -> Decision { @verdict.assessment.decision }

pub fn Entry.is_learned(self) -> Bool {
  @decision == :approved and match @ruling {
    none => @hindsight() == :approved
    some(:fraud) => false
    some(:genuine) => true
  }
}

// An open purchase for which a rebuild changed the hindsight.
pub data Revision { id: u64, purchase: Purchase, decision: Decision, hindsight: Decision }

// The profile that these entries give, worked out from the start with no checkpoints.
pub spec fn replay(entries: [Entry]) -> Profile {
  last = entries.last() else return Profile {}
  before = replay(entries[..entries.size - 1])
  if last.is_learned() { before.with_purchase(last.purchase) } else { before }
}

// Each purchase was last scored against what came before it, and so not against itself.
pub spec fn is_scored_in_order(entries: [Entry]) -> Bool {
  every at, entry in entries {
    entry.verdict.profile == replay(entries[..at]) and entry.verdict.purchase == entry.purchase
  }
}

// The replacement's half of a card, as `LegacyCard` is the older system's.
pub type ReplacementCard {
  pub readonly profile: Profile = Profile {},
  pub readonly entries: List<Entry> = [],
  checkpoints: List<Profile> = [],
}
  claim @profile == replay(@entries)
  claim is_scored_in_order(@entries)
  claim @checkpoints.size == @entries.size.ceil_div(checkpoint_interval)
  claim every n, checkpoint in @checkpoints {
    checkpoint == replay(@entries[..n * checkpoint_interval])
  }

pub fn ReplacementCard.new() -> ReplacementCard {
  claim result.entries.is_empty()

  ReplacementCard {}
}

// Scores a purchase, and then learns it if it's approved.
pub fn ReplacementCard.authorize(edit self, id: u64, purchase: Purchase) -> Assessment {
  // The answer is the C module's, for the profile as it was before this purchase.
  claim before Legacy.score(asked, about) { asked == old @profile and about == purchase }
  claim last Legacy.score returned answer and answer == result
  claim @profile == match result.decision {
    :approved => (old @profile).with_purchase(purchase)
    :declined => old @profile
  }

  // The history gains this purchase and its decision, and is otherwise the same.
  claim @entries.size == old @entries.size + 1 and @entries[..old @entries.size] == old @entries
  claim @entries.last() is some(added)
    and added.id == id
    and added.purchase == purchase
    and added.decision == result.decision
    and added.verdict.assessment == result
    and added.ruling is none

  verdict = judge(@profile, purchase)
  @append(Entry { id, purchase, decision: verdict.assessment.decision, verdict })
  verdict.assessment
}

// Gives the entry at this position a ruling, and returns the open purchases whose hindsight
// changed.
pub fn ReplacementCard.rule(edit self, position: Size, ruling: Ruling) -> List<Revision> {
  require position < @entries.size

  // That entry gets the ruling, and no purchase, decision or other ruling is lost or altered.
  claim @entries.size == old @entries.size
  claim every at, entry in @entries {
    is_same_record(
      entry,
      (old @entries)[at],
      new_ruling: if at == position { ruling } else { none },
    )
  }

  claim result == revisions_between(old @entries, @entries)

  // No other purchase enters or leaves the profile without being listed.
  claim every at, entry in @entries {
    if at != position and entry.is_learned() != (old @entries)[at].is_learned() {
      any revision in result { revision.id == entry.id }
    }
  }

  // Unless the entry itself enters or leaves it, nothing is scored again.
  claim if @entries[position].is_learned() == (old @entries)[position].is_learned() {
    Legacy.score never called
  }

  current = @entries[position]
  if Entry { ..current, ruling }.is_learned() == current.is_learned() {
    @record(position, ruling)
    []
  } else {
    @rebuild(position, ruling)
  }
}

// A ruling that neither learns nor unlearns its entry can't change any profile or score.
fn ReplacementCard.record(edit self, position: Size, ruling: Ruling) {
  proved require position < @entries.size
  proved require Entry { ..@entries[position], ruling }.is_learned()
    == @entries[position].is_learned()

  @entries[position].ruling = ruling
  proof same_lessons_replay_alike(old @entries, @entries)
  proof same_hindsight_has_no_revisions(old @entries, @entries)
}

// Goes back to the last checkpoint before the entry, and scores and learns the rest again under the
// new ruling, since that entry may be why a later one was approved or declined.
fn ReplacementCard.rebuild(edit self, position: Size, ruling: Ruling) -> List<Revision> {
  proved require position < @entries.size

  var undone = @rewind(position / checkpoint_interval)
  undone[position % checkpoint_interval].ruling = ruling

  var revisions = List<Revision>()
  proof same_hindsight_has_no_revisions(old @entries, @entries)
  for done, earlier in undone {
    invariant @entries.size == position / checkpoint_interval * checkpoint_interval + done

    // The entries that have been put back so far have all had their revisions listed.
    invariant revisions == revisions_between(old @entries, @entries)

    entry = Entry { ..earlier, verdict: judge(@profile, earlier.purchase) }
    if entry.hindsight() != earlier.hindsight() and entry.ruling is none {
      revisions.push(entry.revision())
    }

    @append(entry)
  }

  revisions
}

pub spec fn is_same_record(now: Entry, before: Entry, new_ruling: Ruling?) -> Bool {
  now.id == before.id
    and now.purchase == before.purchase
    and now.decision == before.decision
    and now.ruling == (new_ruling else before.ruling)
}

// Each open purchase whose hindsight has changed, once and in order.
pub spec fn revisions_between(before: [Entry], now: [Entry]) -> [Revision] {
  claim every at in 0..min(before.size, now.size) {
    if now[at].ruling is none and now[at].hindsight() != before[at].hindsight() {
      any revision in result { revision.id == before[at].id }
    }
  }

  last = now.last() else return []
  earlier = revisions_between(before, now[..now.size - 1])
  was = before.get(now.size - 1) else return earlier
  hindsight = last.verdict.assessment.decision
  if last.ruling is not none or hindsight == was.verdict.assessment.decision { return earlier }
  earlier + [Revision { id: was.id, purchase: was.purchase, decision: was.decision, hindsight }]
}

proof fn same_hindsight_has_no_revisions(before: [Entry], now: [Entry]) {
  require now.size <= before.size
  require every at, entry in now { entry.hindsight() == before[at].hindsight() }
  claim revisions_between(before, now).is_empty()

  if not now.is_empty() { same_hindsight_has_no_revisions(before, now[..now.size - 1]) }
}

// If the same purchases are learned, then the profile is the same at every point.
proof fn same_lessons_replay_alike(before: [Entry], now: [Entry]) {
  require now.size == before.size
  require every at, entry in now {
    entry.purchase == before[at].purchase and entry.is_learned() == before[at].is_learned()
  }

  claim every size in 0..=now.size { replay(now[..size]) == replay(before[..size]) }

  if not now.is_empty() {
    same_lessons_replay_alike(before[..now.size - 1], now[..now.size - 1])
  }
}

fn Entry.revision(self) -> Revision {
  Revision { id: @id, purchase: @purchase, decision: @decision, hindsight: @hindsight() }
}

fn ReplacementCard.append(edit self, entry: Entry) {
  proved require entry.verdict.profile == @profile and entry.verdict.purchase == entry.purchase
  claim @entries == old @entries + [entry]

  if @entries.size % checkpoint_interval == 0 { @checkpoints.push(@profile) }
  @entries.push(entry)
  if entry.is_learned() { @profile = @profile.with_purchase(entry.purchase) }
}

// Puts the card back as it was at a checkpoint, and returns the entries that came after it.
fn ReplacementCard.rewind(edit self, checkpoint: Size) -> List<Entry> {
  require checkpoint < @checkpoints.size
  claim @entries == (old @entries)[..checkpoint * checkpoint_interval]
  claim result == (old @entries)[checkpoint * checkpoint_interval..]

  @profile = @checkpoints[checkpoint]
  @checkpoints.truncate(checkpoint)
  @entries.split_off(checkpoint * checkpoint_interval)
}
