// The town's verdict, which is beside the time lapse.
import ../century
import ../game
import ../letter
import ../rules/catalog
import ../words
import ./comparison { Comparison }
import ./stars { Stars }

pub view Unveiling() {
  live right = century.job.panels.size - century.job.panels_off_course()

  <article class="letter" role="status">
    <Stars earned={century.verdict}/>
    <h2>{century.verdict.title}</h2>
    <p>{words.review(century.verdict, letter.planning.has_extra_lap)}</p>
    <p class="terms">
      "{@right} of {century.job.panels.size} panels right · "
      "{century.job.sheets_used().with_noun("sheet", "sheets")} used"
    </p>
  </article>
  <Comparison job={century.job} caption="Your roof in year 100"/>
  if catalog.after(letter.planning.request.id) is some(next) {
    <button class="primary large" on.click={game.take_up(next)}>"Next: {next.title}"</button>
  }
  <button on.click={game.show_letter()}>"Try this roof again"</button>
}
