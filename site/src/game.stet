// The game's state, and everything that changes it.
import ./rules/chauffeur
import ./rules/drive { Drive }
import ./rules/farm { Field }

pub var field = Field.orchard
pub var drive = Drive(Field.orchard.course())

pub fn tick(ms: Int) {
  @drive.advance(chauffeur.controls_for(@drive, @field.pace), ms)
  if @drive.has_arrived() { @drive = Drive(@field.course()) }
}
