// Turns a file's bytes into text. Family history programs write UTF-8 and UTF-16, and older ones
// write the encoding that the header's CHAR line names.
import unicode

pub fn decode(bytes: [u8]) -> Text {
  text: Text = match bytes.le16(0) else 0 {
    0xFEFF => Text.from_utf16(bytes.chunks(2).filter_map(unit => unit.le16(0)))
    0xFFFE => Text.from_utf16(bytes.chunks(2).filter_map(unit => unit.be16(0)))
    else => if bytes.utf8() is some(whole) { whole } else { decode_by_line(bytes) }
  }

  text.trim_prefix("\u{FEFF}")
}

// Each line is tried as UTF-8 first, so that one bad byte doesn't garble a whole file.
fn decode_by_line(bytes: [u8]) -> Text {
  lines = unfolded_lines(bytes)
  charset =
    lines.filter_map(line => line.trim().strip_prefix("1 CHAR ")?.utf8_lossy()).first() else ""
  lines.map(line => decode_line(line, charset.trim().upper_ascii())).join("\n")
}

// Some programs fold a long line in the middle of a letter, or between an accent and its letter.
fn unfolded_lines(bytes: [u8]) -> List<List<u8>> {
  var lines = List<List<u8>>()
  for line in bytes.replace("\r", "\n").split('\n') {
    if line.is_empty() { continue }
    may_be_cut = (lines.last()?.last() else 0) >= 0x80
    if may_be_cut and line.cut(' ').1?.strip_prefix("CONC ") is some(rest) {
      lines[lines.size - 1].extend(rest)
    } else {
      lines.push(copy line)
    }
  }

  lines
}

fn decode_line(line: [u8], charset: Str) -> Text {
  if line.utf8() is some(text) { return text }
  match charset {
    "ANSEL" => decode_ansel(line)
    "MACINTOSH" => decode_with(macintosh, line)
    "IBMPC" => decode_with(ibm_pc, line)
    else => decode_with(windows, line)
  }
}

fn decode_with(upper: [Char], line: [u8]) -> Text {
  var text = ""
  for byte in line {
    text.push_char(if byte < 0x80 { Char(byte) } else { upper[byte - 0x80] })
  }

  text
}

// ANSEL puts an accent before its letter, and Unicode puts it after.
fn decode_ansel(line: [u8]) -> Text {
  var reordered = List<u8>(), accents = List<u8>()
  for byte in line {
    if byte >= first_ansel_accent {
      accents.push(byte)
    } else {
      reordered.push(byte)
      reordered.append(replace(edit accents, []))
    }
  }

  unicode.nfc(decode_with(ansel, reordered + accents))
}

const first_ansel_accent = 0xE0

// The characters for the bytes from 0x80 up, with � where an encoding has none.
fn upper_half(rows: [Str]) -> List<Char> { rows.join("").char_list() }

expect [windows, macintosh, ibm_pc, ansel].all(upper => upper.size == 128)

const windows = upper_half([
  "€�‚ƒ„…†‡ˆ‰Š‹Œ�Ž��‘’“”•–—˜™š›œ�žŸ",
  "\u{A0}¡¢£¤¥¦§¨©ª«¬\u{AD}®¯°±²³´µ¶·¸¹º»¼½¾¿",
  "ÀÁÂÃÄÅÆÇÈÉÊËÌÍÎÏÐÑÒÓÔÕÖ×ØÙÚÛÜÝÞß",
  "àáâãäåæçèéêëìíîïðñòóôõö÷øùúûüýþÿ",
])

const macintosh = upper_half([
  "ÄÅÇÉÑÖÜáàâäãåçéèêëíìîïñóòôöõúùûü",
  "†°¢£§•¶ß®©™´¨≠ÆØ∞±≤≥¥µ∂∑∏π∫ªºΩæø",
  "¿¡¬√ƒ≈∆«»…\u{A0}ÀÃÕŒœ–—“”‘’÷◊ÿŸ\u{2044}€‹›ﬁﬂ",
  "‡·‚„‰ÂÊÁËÈÍÎÏÌÓÔ\u{F8FF}ÒÚÛÙıˆ˜¯˘˙˚¸\u{02dd}˛ˇ",
])

const ibm_pc = upper_half([
  "ÇüéâäàåçêëèïîìÄÅÉæÆôöòûùÿÖÜ¢£¥₧ƒ",
  "áíóúñÑªº¿⌐¬½¼¡«»░▒▓│┤╡╢╖╕╣║╗╝╜╛┐",
  "└┴┬├─┼╞╟╚╔╩╦╠═╬╧╨╤╥╙╘╒╓╫╪┘┌█▄▌▐▀",
  "αßΓπΣσµτΦΘΩδ∞φε∩≡±≥≤⌠⌡÷≈°∙·√ⁿ²■\u{A0}",
])

const ansel = upper_half([
  "��������������������������������",
  "�ŁØĐÞÆŒʹ·♭®±ƠƯʼ�ʻłøđþæœ\u{2BA}ı£ð�ơư□■",
  "°ℓ℗©♯¿¡ß€����eoß����������������",
  "\u{309}\u{300}\u{301}\u{302}\u{303}\u{304}\u{306}\u{307}",
  "\u{308}\u{30C}\u{30A}\u{FE20}\u{FE21}\u{315}\u{30B}\u{310}",
  "\u{327}\u{328}\u{323}\u{324}\u{325}\u{333}\u{332}\u{326}",
  "\u{31C}\u{32E}\u{FE22}\u{FE23}\u{338}�\u{313}�",
])
