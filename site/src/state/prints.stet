// Hands a print to the browser, to save as a file.
import browser
import ../art/inks { Scheme }
import ../art/print { Caption }
import ../rules/floor { Floor }

pub fn download(ground: Floor, colors: Scheme, words: Caption) {
  drawing = print.svg(ground, colors.inks(), words)
  Files.download(File([drawing], words.file_name(), type: "image/svg+xml"))
}
