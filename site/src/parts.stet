// Small pieces that several screens use.
import icons { Icon }
import locale
import ../../share/variety
import ../../src/account { Byline }

pub view Signed(byline: Byline) {
  <span>"{locale.moment_date(byline.at)} by {byline.name}"</span>
}

// An earlier build may have saved a name that shows nothing, and its row still needs a link.
pub view RowLink(name: Str, ...a) {
  <a class="row-link" ...>
    if variety.look_of(name).is_empty() { "(no name)" } else { {name} }
  </a>
}

pub view BackLink(children: view(), ...a) {
  <a class="back-link" ...><Icon name={icons.arrow_left}/>children()</a>
}

pub view IndoorsOnlyBadge() {
  <span class="badge">"Start indoors only"</span>
}

// The end of a form that edits the growers' figures.
pub view SaveButtons(may_revise: Bool, is_new: Bool, on.cancel, on.remove) {
  if may_revise {
    <div class="row">
      <button class="primary">"Save"</button>
      <button type="button" class="ghost" on.click={on.cancel()}>"Cancel"</button>
      if not is_new {
        <button type="button" class="ghost danger end" on.click={await on.remove()}>
          "Remove"
        </button>
      }
    </div>
  } else {
    <p class="muted">"Only a grower can change these figures."</p>
  }
}

pub const saved_message = "Saved. Gardeners will see it after the next release."
