// The text of the setup that's being played, kept up to date.
import ../arrangement
import ../notation
import ../setup { Written }
import ./session

// The tray changes in most frames and the loop's text is long, so each is written by itself.
live tuning = arrangement.write(session.instrument.tray)
live looped = session.looped.map(notation.write)

pub live written = Written { tuning: @tuning, looped: @looped }
pub live text = @written.text()

// This is none once the player has changed any bowl.
pub live chord = setup.chord_written_as(@tuning)
