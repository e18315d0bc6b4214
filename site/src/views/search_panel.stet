// The search as it stands, beside the form.
import ../form/report
import ../rules/unclaimed
import ./belts { Belts }
import ./shared/drawing { BagDrawing }
import ./signpost { Signpost }

pub view SearchPanel() {
  <aside aria-label="Unclaimed bags">
    <Signpost/>
    <div class="stage">
      <header>
        <p class="tally" role="status">
          <strong>"{report.candidates.size} "</strong>
          <span>"of {unclaimed.outsides.size} unclaimed bags could be yours"</span>
        </p>
        <figure class="portrait">
          <BagDrawing look={report.answers.sketch()} is_painted={report.answers.color is not none}/>
          <figcaption>"Yours"</figcaption>
        </figure>
      </header>
      if report.tagged_bag is some(bag) {
        <p class="news">
          <strong>"The one on yellow, in {bag.held_at.city}, has your tag."</strong>
        </p>
      } else if report.candidates.is_empty() {
        <p class="news">
          "None fits yet, but more come in every day, so do finish your report. If one of your answers was a guess, mark it “Not sure”."
        </p>
      }
      <Belts answers={report.answers} rulings={report.rulings}/>
    </div>
    <p class="hint">"A demonstration. The bags and flights are made up, and nothing is sent."</p>
  </aside>
}
