// A sidecar's name and its XMP text, and how to tell this package's own from any other file.

import grants
import io
import time

const time_attribute = `exif:DateTimeOriginal="`

// The years 0 to 9999 have fewer than 10^15 milliseconds.
const check_size = 15

// The texts that this package has written. A sidecar is known to be its own by its exact text, so a
// change to that needs a new form, and the earlier ones have to stay. The older one has no check.
type Form = with_check | older

// A form has the same size for every time that a photo can be given.
const form_sizes: List<Int> = Form.all.map(form => render_as(form, Moment.epoch()).size)

// The photo's extension is kept, so that a raw file and its JPEG each have their own sidecar.
pub fn name_for(photo_name: Str) -> Text { "{photo_name}.xmp" }

// Returns the text of a sidecar for this time.
pub fn render(moment: Moment) -> Text { render_as(:with_check, moment) }

fn render_as(form: Form, moment: Moment) -> Text {
  match form {
    :with_check => xmp(moment, "Camera Clock 2, check {check_for(moment)}")
    // The toolkit's name differs, so deleting a check doesn't give this.
    :older => xmp(moment, "camera_clock")
  }
}

// The time again, with a letter for each digit, so that no search and replace of the stamps changes
// it too. It doesn't depend on the photo's name, so a photo can be moved with its sidecar.
fn check_for(moment: Moment) -> Text {
  claim result.size == check_size

  var letters = "", rest = moment.ms() - time.min_millis
  for done in 0..check_size {
    invariant letters.size == done

    letters.push('a' + u8(rest.floor_mod(10)))
    rest = rest.floor_div(10)
  }

  letters
}

fn xmp(moment: Moment, toolkit: Str) -> Text {
  stamp = time.format_ms(moment)
  """
    <?xml version="1.0" encoding="UTF-8"?>
    <x:xmpmeta xmlns:x="adobe:ns:meta/" x:xmptk="{toolkit}">
     <rdf:RDF xmlns:rdf="http://www.w3.org/1999/02/22-rdf-syntax-ns#">
      <rdf:Description rdf:about=""
        xmlns:exif="http://ns.adobe.com/exif/1.0/"
        xmlns:photoshop="http://ns.adobe.com/photoshop/1.0/"
        {time_attribute}{stamp}"
        photoshop:DateCreated="{stamp}"/>
     </rdf:RDF>
    </x:xmpmeta>

    """
}

// Returns the time in a sidecar that this package wrote. Returns none for any other file, or if
// it shows an edit.
pub fn time_in(contents: [u8]) -> Moment? {
  claim if result is some(moment) {
    any form: Form { contents == render_as(form, moment).bytes }
  }

  moment = try time.parse((try contents.cut_bytes(time_attribute).1).cut('"').0)
  is_own = Form.all.any(form => contents == render_as(form, moment).bytes)
  if is_own { moment } else { none }
}

// A name that a sidecar needs is taken by something other than this package's own text.
pub data InUse {}

// Returns this package's own sidecar of that name, or none if nothing has the name.
pub fn read_own(folder: grants.Readable, name: Str) -> List<u8>? fails InUse | io.Error {
  stat = try folder.stat(name)
  if stat.kind is not :file or not form_sizes.has(stat.size) { fail InUse {} }
  contents = folder.read(name)
  if time_in(contents) is none { fail InUse {} }
  contents
}
