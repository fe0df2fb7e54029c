<?xml version="1.0"?>
<robot name="cart">
  <link name="chassis">
    <inertial>
      <mass value="2"/>
      <inertia ixx="0.008333" iyy="0.01667" izz="0.02167" ixy="0" ixz="0" iyz="0"/>
    </inertial>
    <collision>
      <geometry><box size="0.3 0.2 0.1"/></geometry>
    </collision>
  </link>

  <joint name="imu_mount" type="fixed">
    <parent link="chassis"/>
    <child link="imu"/>
    <origin xyz="0 0 0.05"/>
  </joint>
  <!-- These are token values, and not those of a real sensor. -->
  <link name="imu">
    <inertial>
      <mass value="0.001"/>
      <inertia ixx="0.0001" iyy="0.0001" izz="0.0001" ixy="0" ixz="0" iyz="0"/>
    </inertial>
    <collision>
      <geometry><box size="0.001 0.001 0.001"/></geometry>
    </collision>
  </link>
</robot>
