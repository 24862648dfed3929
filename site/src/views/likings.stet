// A taste in words, with some of its likings marked.
import icons { Icon }
import ../art/ideal { Ideal }
import ../taste { Liking, Taste }
import ../words
import ./commission_board { Wanted }

const sentence: List<(Liking, Text)> = [
  (:pattern, " of "), (:accent, " on "), (:ground, ", in "), (:size, " pieces"),
]

pub view Likings(taste: Taste, marked: [Liking] = []) {
  <span class="likings">
    for (liking, joint) in sentence key liking {
      word = words.liking(taste, liking)
      if marked.has(liking) { <mark>{word}</mark> } else { "{word}" }
      "{joint}"
    }
  </span>
}

// A daughter that she might have.
pub view Prospect(title: Str, taste: Taste, changes: [Liking], is_chosen: Bool = false) {
  <Ideal taste={taste}/>
  <span class="title">
    <b>{title}</b>if is_chosen { <Icon name={icons.circle_check}/> }
  </span>
  <Likings taste={taste} marked={changes}/>
  <Wanted taste={taste}/>
}
