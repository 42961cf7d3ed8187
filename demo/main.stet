// Replicas of a shopping list. One has a tail that was never committed, and one joins late.
import termlog { Outcome, Position, TermLog }

// Each command adds an item, and the state is the list of items.
type Items = List<Text>

data Replica { name: Text, log: TermLog<Text, Items> = TermLog.new([]), items: Items = [] }

fn Replica.save(edit self) {
  write = @log.next_write() else return

  // A real replica makes the write durable here, or passes it to a task that gives notice later.
  @log.mark_saved(write.id)
}

fn Replica.apply(edit self) {
  while @log.next_to_apply() is some(work) {
    through = match work {
      :load(snapshot) => {
        @items = snapshot.state
        snapshot.last.index
      }
      :run(entries) => {
        for entry in entries { @items.push(entry.command) }
        @log.applied + entries.size
      }
    }

    @log.mark_applied(through)
  }
}

// Sends until the follower has all of the leader's log. Over a real network, each message also
// carries its sender's term, and the receiver drops it if it knows of a later one.
fn catch_up(leader: Replica, edit follower: Replica) {
  var position = leader.log.last()
  loop {
    outcome = match leader.log.batch_for(position, max_entries: 100) {
      some(batch) => follower.log.accept(batch)
      none => follower.log.install(leader.log.snapshot)
    }

    follower.save()  // This has to come before the answer, which the leader will count on.
    follower.apply()
    Console.print("{follower.name} {describe(outcome)}")
    position = outcome.position()
    if position == leader.log.last() { return }
  }
}

fn describe(outcome: Outcome) -> Text {
  Position { index, term } = outcome.position()
  action = match outcome {
    :appended(_) => "appends through"
    :truncated(_) => "replaces her tail, through"
    :ignored(_) => "already has"
    :installed(_) => "installs a snapshot through"
    :refused(_) => "refuses, and hints at"
  }

  "{action} entry {index} of term {term}"
}

fn main() {
  var ann = Replica { name: "Ann" }, bea = Replica { name: "Bea" }, cat = Replica { name: "Cat" }

  // Ann leads in term 1. She's cut off after her first entry, while her disk is being slow.
  _ = ann.log.append(1, "bread")
  catch_up(ann, edit bea)
  for item in ["cake", "sweets"] { _ = ann.log.append(1, item) }
  slow_write = ann.log.next_write() else panic("Ann has unsaved entries")

  // Bea leads in term 2, and commits once she and Ann have both saved her entry.
  apples = bea.log.append(2, "apples")
  bea.save()
  catch_up(bea, edit ann)
  bea.log.commit(apples)
  bea.apply()
  if not ann.log.mark_saved(slow_write.id) { Console.print("Ann ignores her disk's late notice") }

  bea.log.compact(bea.log.applied, bea.items)
  catch_up(bea, edit ann)
  catch_up(bea, edit cat)
  for replica in [ann, bea, cat] { Console.print("{replica.name}: {replica.items.join(", ")}") }
}
