import ./excerpts { Excerpt }
import ./verdicts { VerdictLine }

// What's ready to be written.
pub data Pages {
  messages: Text = "",               // for whoever is watching
  verdicts: List<VerdictLine> = [],  // a line for each cycle
  evidence: List<Excerpt> = [],      // for the incidents' files
  fields: Text? = none,              // all of fields.txt, which comes with the summary
}
