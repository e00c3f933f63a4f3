// The sweeps that a hand-back rests on.
import ../narration
import ../rules/night { Sweep }
import ../wording

pub view SweepList(sweeps: [Sweep]) {
  <ul class="rested-on">
    for sweep in sweeps key sweep.section {
      flags = narration.flags(sweep)
      <li>
        <b>{sweep.section.label}</b>
        " {wording.swept(sweep.mark)}"
        if not flags.is_empty() {
          <strong class="warning">" Flagged: {flags.join(" ")}"</strong>
        }
      </li>
    }
  </ul>
}
