import ../parts/lineup { Lineup }
import ../rules/story

pub view Merit() {
  <section id="merit">
    <div class="prose">
      <h2>"Twenty-four people we made up"</h2>
      <p>
        "A department has one job, twenty-four applications, and time for six interviews. Nobody "
        "wants to read everything, so the four professors on the search committee do the sensible "
        "thing. They deal the files out, score them out of 100, average whatever scores each file "
        "gets, and invite the top six."
      </p>
      <p>
        "A real committee never finds out whether that worked, since the people it passes over "
        "simply go away. But we invented these candidates, so we can give them something that no "
        "real person has: a single, true number for their merit."
      </p>
    </div>
    <figure>
      <h3>"Hidden merit"</h3>
      <Lineup
        by_merit={story.by_merit()}
        amounts={story.merits}
        tallest={75}
        unit=""
        label="Each candidate’s merit"
      />
      <figcaption>
        "The best six are gold, here and in the figures below. You can see who they are. The "
        "committee can’t."
      </figcaption>
    </figure>
  </section>
}
