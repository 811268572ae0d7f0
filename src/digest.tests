// Holds the library to the decisions that it made at commit 4349bde, before it had a second search.
// That commit took the digest, and its search gave up on none of these weekends.
//
// If the digest differs, don't paste in the new one. Print each seed's `decisions` here and at the
// last commit that passed, and look at the first that differs. Unless a rule was meant to change,
// that's a bug, or else drawing.tests now draws other weekends, or the wording of a reason or of
// `Ending` has changed. Take a new digest only once each difference is explained, say why in the
// commit's message, and name that commit here.
import codec
import sha256
import ./acting { act_out, reasons_given }
import ./drawing { random_request, with_fallbacks, with_named_sets }
import /tires { Impossible, Request, allocate }

// Lists a weekend's choices, reasons and starting wears, or its error, and none of its sets.
fn decisions(entered: Request) -> Text {
  shown = allocate(entered) catch Impossible(why) { return "{why}" }
  expect shown.is_exhaustive
  reasons = entered.sessions.flat_map(
    held => held.runs.flat_map(run => reasons_given(shown, held.name, run.name))
  )
  "{act_out(entered, shown)} {reasons}"
}

test "400 drawn weekends keep the choices, reasons, starting wears and errors of the digest" {
  set_time_limit(120s)
  var answers = ""
  for seed in 0..400 {
    drawn = random_request(if seed % 4 == 0 { :real } else { :crowded }, u64(seed))
    entered = with_fallbacks(drawn, :crowded, (0, seed % 3), 0.0, u64(seed))
    answers += decisions(
      if seed < 200 { entered } else { with_named_sets(entered, 0.3, u64(seed)) }
    )
  }

  expect codec.hex(sha256.sha256(answers))
    == "188660ec37711c9e59d2977c93af291f0613f4c8bb457688ac07b6898abca35e"
}
