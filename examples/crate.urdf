<?xml version="1.0"?>
<robot name="crate">
  <link name="crate">
    <inertial>
      <origin xyz="0.15 0.1 0.05"/>
      <mass value="2"/>
      <inertia ixx="0.008333" iyy="0.01667" izz="0.02167" ixy="0" ixz="0" iyz="0"/>
    </inertial>
    <collision>
      <geometry><mesh filename="package://crate/meshes/crate.stl"/></geometry>
    </collision>
  </link>
</robot>
