// A cluster whose replicas lead by hand, with `batch_for`, `accept`, `install` and `commit`.
import random { Rng }
import termlog { Body, Position, Term }
import ./support/cluster { Protocol, follower_count, run_cluster }
import ./support/fake_storage { History, HistoryLog }

type HistoryBody = Body<u64, History>

// Where a follower's leader should go on from, and how much of that leader's log it has saved.
data Report { position: Position, saved: Int = 0 }

data ByHand {
  term: Term = 0,
  // A leader keeps each follower's latest report.
  reports: List<Report> = [],
}

ByHand is Protocol {
  Request = HistoryBody
  Response = Report

  fn following() -> ByHand { ByHand {} }

  fn leading(log: HistoryLog, term: Term, edit _rng: Rng) -> ByHand {
    ByHand { term, reports: List.filled(follower_count, Report { position: log.last() }) }
  }

  fn leads(self) -> Bool { not @reports.is_empty() }

  fn send(edit self, log: HistoryLog, follower: Int, edit rng: Rng) -> List<HistoryBody> {
    match log.batch_for(@reports[follower].position, rng.below(5)) {
      some(batch) => [:batch(batch)]
      none => [:snapshot(log.snapshot)]
    }
  }

  fn take_response(edit self, edit log: HistoryLog, follower: Int, response: Report) {
    @reports[follower] = response
    saved = @reports.map(report => report.saved) + [log.saved()]
    log.commit(Position { index: saved.sorted()[1], term: @term })
  }

  fn acknowledged(self, follower: Int) -> Int { @reports[follower].saved }

  fn take_request(edit self, edit log: HistoryLog, request: HistoryBody) -> Report {
    outcome = match request {
      :batch(batch) => log.accept(batch)
      :snapshot(snapshot) => log.install(snapshot)
    }

    position = outcome.position()
    saved = if outcome is :refused(_) { 0 } else { min(position.index, log.saved()) }
    Report { position, saved }
  }

  // The leader learns of a save from the answer to its next batch.
  fn after_save(self, edit _log: HistoryLog) -> Report? { none }
}

test "replicas that lead by hand agree, lose nothing that's committed, and catch up" (seed: u32) {
  set_time_limit(120s)
  run_cluster<ByHand>(seed)
}
