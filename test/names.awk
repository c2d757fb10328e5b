# Makes up names that no dictionary has, for the scripts that write large recipes.

# Spells a number below 10,000 as four katakana.
function katakana(i,    kana, text, place) {
  split("ア イ ウ エ オ カ キ ク ケ コ", kana, " ")
  for (place = 0; place < 4; place++) { text = text kana[i % 10 + 1]; i = int(i / 10) }
  return text
}

function name(i) { return "謎" katakana(i) }
