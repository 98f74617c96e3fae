# The tram of tram.net, with its switches' cells and memories and its flows' deadlines.
# Packet sizes are what Ethernet takes on the wire, with the preamble and the gap between frames.

priorities brake traction door video

link front <-> middle  rate=100Mbit/s latency=5us
link middle <-> rear   rate=100Mbit/s latency=5us

link cab <-> front     rate=100Mbit/s latency=4us
link bogie1 <-> front  rate=10Mbit/s  latency=4us
link doors <-> middle  rate=10Mbit/s  latency=4us
link camera1 -> middle rate=100Mbit/s latency=4us
link bogie2 <-> rear   rate=10Mbit/s  latency=4us
link camera2 -> rear   rate=100Mbit/s latency=4us

node front  cell=128B memory=64kB
node middle cell=128B memory=128kB
node rear   cell=128B memory=32kB
node cab    cell=128B memory=32kB
node doors  memory=1kB
node bogie1 cell=64B
node bogie2 cell=64B

# Brake demands go out every 5 ms, and may be repeated at once. Wheel slide is reported in bursts.
flow brake1 priority=brake packet=84B smallest=84B burst=168B rate=134.4kbit/s route=cab,front,bogie1 deadline=2ms
flow brake2 priority=brake packet=84B smallest=84B burst=168B rate=134.4kbit/s route=cab,front,middle,rear,bogie2 deadline=2ms
flow slide1 priority=brake packet=100B smallest=84B burst=400B rate=400kbit/s route=bogie1,front,cab deadline=2ms
flow slide2 priority=brake packet=100B smallest=84B burst=400B rate=400kbit/s route=bogie2,rear,middle,front,cab deadline=2ms

flow torque1 priority=traction packet=128B smallest=84B burst=256B rate=512kbit/s route=cab,front,bogie1 deadline=5ms
flow torque2 priority=traction packet=128B smallest=84B burst=256B rate=512kbit/s route=cab,front,middle,rear,bogie2 deadline=5ms
flow motor1 priority=traction packet=300B smallest=84B burst=1200B rate=2Mbit/s route=bogie1,front,cab deadline=5ms
flow motor2 priority=traction packet=300B smallest=84B burst=1200B rate=2Mbit/s route=bogie2,rear,middle,front,cab deadline=5ms

# The doors stay locked until the rear bogie says that the tram is standing still.
flow release priority=door packet=84B smallest=84B burst=504B rate=32kbit/s route=cab,front,middle,doors deadline=10ms
flow standstill priority=door packet=84B smallest=84B burst=168B rate=67.2kbit/s route=bogie2,rear,middle,doors deadline=10ms
flow closed priority=door packet=120B smallest=84B burst=720B rate=96kbit/s route=doors,middle,front,cab deadline=10ms

flow platform priority=video packet=1538B smallest=512B burst=46140B rate=20Mbit/s route=camera1,middle,front,cab deadline=40ms
flow rear_view priority=video packet=1538B smallest=512B burst=46140B rate=20Mbit/s route=camera2,rear,middle,front,cab deadline=40ms
flow firmware priority=video packet=1538B smallest=512B burst=6152B rate=1Mbit/s route=cab,front,middle,rear,bogie2
