// What goes under the score on paper: the words the right way up, and how to read the circle.
import ../studio

pub view Printout() {
  live words = studio.tune.verse

  <div class="printout">
    <p class="poem">
      {
        @words.syllables
          .map(it => if it.after == :hyphen { it.text } else { it.text + it.after.typed })
          .join("")
      }
    </p>
    <p>
      "Everyone starts at the colored 1 and sings clockwise, round and round. "
      "Come in when the first singer reaches your number."
    </p>
  </div>
}
