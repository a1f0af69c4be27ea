// The fields for a campaign's name and banner, with a picture that follows them.
import editing { Draft }
import ../../share/banner { Banner, Color }
import ./layout { Field }
import ./parts { BannerArt }

pub view BannerFields(edit draft: Draft<Banner>) {
  <Field label="Campaign name" value={edit @draft.name} required autocomplete="off"/>
  <Field label="Headline" value={edit @draft.headline} required autocomplete="off"/>
  <div class="colors" role="radiogroup" aria-label="Color">
    for color in Color.all {
      <input
        type="radio"
        aria-label={color.name}
        value={color}
        checked={edit @draft.color}
        style.color={color.fill}
      />
    }
  </div>
  <BannerArt
    headline={@draft.headline.value() else "Your headline goes here"}
    color={@draft.color.value() else Color.indigo}
  />
}
