// The town's verdict, which is beside the time lapse.
import ../game
import ../letter
import ../rules/catalog
import ../words
import ./comparison { Comparison }
import ./stars { Stars }

pub view Unveiling() {
  live right = game.job.panels.size - game.job.panels_off_course()

  <article class="letter" role="status">
    <Stars earned={game.verdict}/>
    <h2>{game.verdict.title}</h2>
    <p>{words.review(game.verdict, letter.planning.has_extra_lap)}</p>
    <p class="terms">
      "{@right} of {game.job.panels.size} panels right · "
      "{game.job.sheets_used().with_noun("sheet", "sheets")} used"
    </p>
  </article>
  <Comparison job={game.job} caption="Your roof in year 100"/>
  if catalog.after(letter.planning.request.id) is some(next) {
    <button class="primary large" on.click={game.take_up(next)}>"Next: {next.title}"</button>
  }
  <button on.click={game.show_letter()}>"Try this roof again"</button>
}
