// What people write to the help desk. None of them knows what has really gone wrong.
import ../world/jobs { Job }

pub data Complaint { subject: Str, body: Str, thanks: Str }

// A quiet job has no complaint.
pub table complaint_about(job: Job) -> Complaint? {
  :labels     => Complaint { subject: "Gerald is sulking", body: "Gerald (the label printer) hasn't said a word all morning. I have forty boxes of umbrellas, and no idea which is going to Aberdeen. I've tried being nice to him.", thanks: "Gerald's back! I knew he'd come round." }
  :hooter     => Complaint { subject: "Nobody has had lunch", body: "The hooter didn't go, so the frame shop worked until ten past three. Output is up and morale is not. I doubt it's computers, since it's a hooter.", thanks: "It went off while I was up the ladder looking at it. Thank you, I suppose." }
  :ovens      => Complaint { subject: "No buns", body: "Came in at six to cold ovens. Nineteen years they've been warm when I got here. The gas man says to ask you, and I can't think why.", thanks: "Warm again. There's a bun with your name on it, in currants." }
  :orders     => Complaint { subject: "Have we offended Portugal?", body: "No orders from Lisbon this week. Senhor Matos has ordered every Tuesday since before I was born, and I happen to know that it's raining there.", thanks: "They all came at once. He thought that he had offended us." }
  :ledger     => Complaint { subject: "The company appears to be worth nothing", body: "This week's ledger is entirely noughts. It balances, I grant you. I do not use computers, so I write only because Joyce insists.", thanks: "We are solvent again. I am obliged to you." }
  :patterns   => Complaint { subject: "The pen just hovers", body: "I sent next season's panels to the plotter, and it picked up its pen and stared at the paper. I know the feeling, but the cutters need something to cut.", thanks: "It has found its muse. Thank you!" }
  :guarantees => Complaint { subject: "Lady waiting", body: "Lady here with a 1951 Viceroy, guaranteed for life. The book won't come up on the television. She says she is 94 and would like to know soon.", thanks: "Found her. Two new ribs, no charge." }
  :franking   => Complaint { subject: "post office says its not 1900", body: "sorry to bother you but the franking machine has stamped everything 1 JAN 1900 and the postman wont take it. i didnt touch anything", thanks: "its 1999 again. how did you do that? id really like to know" }
  :payslips   => Complaint { subject: "It is pay day", body: "I pressed the usual button and the usual noise didn't happen. There are sixty people outside my hatch, being very good about it so far.", thanks: "The noise is back. I've put yours on top." }
  :tax        => Complaint { subject: "It worked last April", body: "I've moved the spider plant and switched on the tax one, and there's only a little blinking line. Nobody has touched it for a year, so it can't be anything that anyone's done.", thanks: "All sent. The plant is back in its place." }
  :stocktake  => Complaint { subject: "Counted 41,206 ferrules for nothing", body: "Whole factory stopped for the count. Went to put the numbers in, and there's nothing to put them into. I've got them written up my arm, and I'd like a bath.", thanks: "Numbers are in. Have had the bath." }
  :letters    => Complaint { subject: "A small matter, if you have a moment", body: "I have written to our eighty-one pensioners, as I do each Christmas, but the machine that types it nicely will not. My hands are no longer up to it. They will think that I have died.", thanks: "They have gone by the second post. You are very kind." }
  :forecast or :menu or :chess or :birthdays or :night_school or :lemon_tree => none
}

expect Job.all.all(job => job.is_quiet() == (complaint_about(job) is none))
