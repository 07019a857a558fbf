import ../rules/job { Job }
import ./miniature { Miniature }

// The design beside what the roof will show at the anniversary.
pub view Comparison(job: Job, caption: Str) {
  columns = job.commission.roof.columns

  <div class="comparison">
    <figure id="wanted">
      <Miniature shades={job.commission.design} columns={columns}/>
      <figcaption>"Asked for"</figcaption>
    </figure>
    <figure id="forecast">
      <Miniature shades={job.forecast()} columns={columns}/>
      <figcaption>{caption}</figcaption>
    </figure>
  </div>
}
