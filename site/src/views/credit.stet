// Shows whose research something is.
import ../rules/joined { Credit }
import ../state/project

pub fn credit_name(credit: Credit) -> Text {
  match credit {
    :first => project.researcher(:first)
    :second => project.researcher(:second)
    :both => "Both"
  }
}

pub view Swatch(credit: Credit) {
  <span class="swatch" data-credit={credit} aria-hidden="true"></span>
}

pub view Source(credit: Credit) {
  <span class="source" data-credit={credit}><Swatch credit={credit}/>{credit_name(credit)}</span>
}
