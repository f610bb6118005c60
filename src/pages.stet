import ./record { Cycle }
import ./verdicts { VerdictLine }

// What's ready to be written.
pub data Pages {
  messages: Text = "",                 // for whoever is watching
  verdicts: List<VerdictLine> = [],    // a line for each cycle
  evidence: Map<Cycle, Text> = Map(),  // what to add to each incident's file, by its first cycle
}

pub fn incident_name(first: Cycle) -> Text { "incident-{first.zero_pad(8)}.txt" }
