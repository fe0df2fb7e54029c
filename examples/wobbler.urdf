<?xml version="1.0"?>
<robot name="wobbler">
  <link name="torso">
    <inertial>
      <origin xyz="0 0 0.125"/>
      <mass value="3"/>
      <inertia ixx="0.02562" iyy="0.01922" izz="0.0136" ixy="0" ixz="0" iyz="0"/>
    </inertial>
    <collision>
      <origin xyz="0 0 0.125"/>
      <geometry><box size="120 200 250"/></geometry>
    </collision>
  </link>

  <joint name="left_hip" type="revolute">
    <parent link="torso"/>
    <child link="left_leg"/>
    <origin xyz="0 0.06 0"/>
    <axis xyz="0 1 0"/>
    <limit lower="-1.5" upper="0.5" effort="8" velocity="6"/>
  </joint>
  <link name="left_leg">
    <inertial>
      <origin xyz="0 0 -0.15"/>
      <mass value="0.6"/>
      <inertia ixx="0.004625" iyy="0.004625" izz="0.00025" ixy="0" ixz="0" iyz="0"/>
    </inertial>
    <collision>
      <origin xyz="0 0 -0.15"/>
      <geometry><box size="0.05 0.05 0.3"/></geometry>
    </collision>
  </link>
  <joint name="left_ankle" type="revolute">
    <parent link="left_leg"/>
    <child link="left_foot"/>
    <origin xyz="0 0 -0.3"/>
    <axis xyz="0 1 0"/>
    <limit lower="-0.7" upper="0.7" effort="5" velocity="6"/>
  </joint>
  <link name="left_foot">
    <inertial>
      <origin xyz="0.02 0 -0.01"/>
      <mass value="0.2"/>
      <inertia ixx="8.833e-05" iyy="0.003333" izz="0.0004083" ixy="0" ixz="0" iyz="0"/>
    </inertial>
    <collision>
      <origin xyz="0.02 0 -0.01"/>
      <geometry><box size="0.14 0.07 0.02"/></geometry>
    </collision>
  </link>

  <!-- This is walker.urdf with four mistakes in it. -->
  <joint name="right_hip" type="revolute">
    <parent link="torso"/>
    <child link="right_leg"/>
    <origin xyz="0 -0.06 0" rpy="0 0 3.14159"/>
    <axis xyz="0 1 0"/>
    <limit lower="-1.5" upper="0.5" effort="8" velocity="6"/>
  </joint>
  <link name="right_leg">
    <inertial>
      <origin xyz="0 0 -0.15"/>
      <mass value="0.6"/>
      <inertia ixx="0.004625" iyy="0.004625" izz="0.00025" ixy="0" ixz="0" iyz="0"/>
    </inertial>
    <collision>
      <origin xyz="0 0 -0.15"/>
      <geometry><box size="0.05 0.05 0.3"/></geometry>
    </collision>
  </link>
  <joint name="right_ankle" type="revolute">
    <parent link="right_leg"/>
    <child link="right_foot"/>
    <origin xyz="0 0 -0.3"/>
    <axis xyz="0 1 0"/>
    <limit lower="-0.7" upper="0.7" effort="5" velocity="6"/>
  </joint>
  <link name="right_foot">
    <inertial>
      <origin xyz="-0.02 0 -0.01"/>
      <mass value="0.2"/>
      <inertia ixx="8.833e-05" iyy="0.0003333" izz="0.0004083" ixy="0" ixz="0" iyz="0"/>
    </inertial>
    <collision>
      <origin xyz="-0.02 0 -0.01"/>
      <geometry><box size="0.14 0.07 0.02"/></geometry>
    </collision>
  </link>

  <joint name="neck" type="revolute">
    <parent link="torso"/>
    <child link="head"/>
    <origin xyz="0 0 0.25"/>
    <axis xyz="0 1 0"/>
    <limit lower="-0.5" upper="0.5" effort="0.1" velocity="6"/>
  </joint>
  <link name="head">
    <inertial>
      <origin xyz="0.04 0 0.05"/>
      <mass value="0.5"/>
      <inertia ixx="0.0008333" iyy="0.0008333" izz="0.0008333" ixy="0" ixz="0" iyz="0"/>
    </inertial>
    <collision>
      <origin xyz="0.04 0 0.05"/>
      <geometry><box size="0.1 0.1 0.1"/></geometry>
    </collision>
  </link>
</robot>
