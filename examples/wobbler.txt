wobbler.urdf:6: warning: 'torso' is lighter than air: 3 kg in 6000000 m³ is 5e-7 kg/m³ [too-light]
  possible cause: millimeters entered as meters. The test passes with
    line 11: <box size="0.12 0.2 0.25"/>
wobbler.urdf:44: error: 'left_foot' has principal moments of 0.00008833, 0.0004083 and 0.003333 kg·m², but none can be more than the other two together [impossible-inertia]
  hint: look for a slipped decimal point in one of them
wobbler.urdf:58: error: 'right_leg' doesn't mirror 'left_leg' (line 20): from rest, its joint moves -1.5 to 0.5, not -0.5 to 1.5 [mirror-range]
  hint: it moves the opposite way, so reverse either its axis or its limits
wobbler.urdf:82: error: 'right_foot' doesn't mirror 'left_foot' (line 44): its inertia differs by 89% [mirror-inertia]
wobbler.urdf:95: error: joint 'neck' can't hold up its load of 0.5 kg: that takes 0.1962 N·m, and its effort limit is 0.1 [weak-motor]
  hint: the heaviest part that it carries is 'head' (line 97), at 0.5 kg
wobbler.urdf:2: note: left and right were compared in the plane y = 0
wobbler.urdf:3: note: 'torso' touches the ground itself, so no legs were tested for carrying it
wobbler (6 parts, 5 joints): 4 errors, 1 warning
