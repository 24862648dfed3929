// A taste in words, with some of its likings marked.
import ../taste { Liking, Taste }
import ../words

const sentence: List<(Liking, Text)> = [
  (:pattern, " of "), (:accent, " on "), (:ground, ", in "), (:size, " pieces"),
]

pub view Likings(taste: Taste, marked: [Liking] = []) {
  <span class="likings">
    for (liking, joint) in sentence key liking {
      word = words.liking(taste, liking)
      if marked.has(liking) { <mark>{word}</mark> } else { "{word}" }
      "{joint}"
    }
  </span>
}
