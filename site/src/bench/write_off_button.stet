import widgets/dialog
import /src/molds
import ../words

pub view WriteOffButton(bone_id: Text, mold: Size, number: Size) {
  live cast = words.cast(mold, number)

  <button
    class="ghost small"
    aria-label="Write off {@cast}"
    on.click={
      detail = "Do this if it's broken or unusable. Any order that it's for will need another."
      if await dialog.confirm(
        "Write off {@cast}?",
        detail,
        accept: "Write it off",
        is_destructive: true,
      ) {
        await Server.molds.write_off(bone_id, mold, number)
      }
    }
  >
    "Write off"
  </button>
}
