# An invented three-section tram. Each section has a switch, and the driver's cab is at the front.
# Packet sizes are what Ethernet takes on the wire, with the preamble and the gap between frames.

priorities brake traction door video

link front <-> middle  rate=100Mbit/s latency=5us
link middle <-> rear   rate=100Mbit/s latency=5us

link cab <-> front     rate=100Mbit/s latency=4us
link bogie1 <-> front  rate=10Mbit/s  latency=4us
link doors <-> middle  rate=10Mbit/s  latency=4us
link camera1 -> middle rate=100Mbit/s latency=4us
link bogie2 <-> rear   rate=10Mbit/s  latency=4us
link camera2 -> rear   rate=100Mbit/s latency=4us

# Brake demands go out every 5 ms, and may be repeated at once. Wheel slide is reported in bursts.
flow brake1 priority=brake packet=84B burst=168B rate=134.4kbit/s route=cab,front,bogie1
flow brake2 priority=brake packet=84B burst=168B rate=134.4kbit/s route=cab,front,middle,rear,bogie2
flow slide1 priority=brake packet=100B burst=400B rate=400kbit/s route=bogie1,front,cab
flow slide2 priority=brake packet=100B burst=400B rate=400kbit/s route=bogie2,rear,middle,front,cab

flow torque1 priority=traction packet=128B burst=256B rate=512kbit/s route=cab,front,bogie1
flow torque2 priority=traction packet=128B burst=256B rate=512kbit/s route=cab,front,middle,rear,bogie2
flow motor1 priority=traction packet=300B burst=1200B rate=2Mbit/s route=bogie1,front,cab
flow motor2 priority=traction packet=300B burst=1200B rate=2Mbit/s route=bogie2,rear,middle,front,cab

# The doors stay locked until the rear bogie says that the tram is standing still.
flow release priority=door packet=84B burst=504B rate=32kbit/s route=cab,front,middle,doors
flow standstill priority=door packet=84B burst=168B rate=67.2kbit/s route=bogie2,rear,middle,doors
flow closed priority=door packet=120B burst=720B rate=96kbit/s route=doors,middle,front,cab

flow platform priority=video packet=1538B burst=46140B rate=20Mbit/s route=camera1,middle,front,cab
flow rear_view priority=video packet=1538B burst=46140B rate=20Mbit/s route=camera2,rear,middle,front,cab
flow firmware priority=video packet=1538B burst=6152B rate=1Mbit/s route=cab,front,middle,rear,bogie2
