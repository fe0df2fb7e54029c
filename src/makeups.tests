// Every way to describe a part, for tests that generate one.
import ./helpers { inertial, shape }

pub type Matter = absent | zeros | real
pub type Looks = nothing | solid | mesh | solid_and_mesh

pub data Makeup { matter: Matter, looks: Looks, is_collision: Bool }

pub fn Makeup.is_bare(self) -> Bool { @matter != :real and @looks == :nothing }

pub fn Makeup.written(self) -> Text {
  matter: Text = match @matter {
    :absent => ""
    :zeros => inertial("0", "0 0 0")
    :real => inertial("0.6", "0.001 0.001 0.001")
  }

  (solid, mesh) = (shape("box size='0.1 0.1 0.1'"), shape("mesh filename='a.stl'"))
  shapes: Text = match @looks {
    :nothing => ""
    :solid => solid
    :mesh => mesh
    :solid_and_mesh => solid + mesh
  }

  matter + if @is_collision { helpers.as_collision(shapes) } else { shapes }
}
