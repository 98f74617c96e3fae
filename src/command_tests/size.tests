// The sizes and bounds that `size` prints.
import server/scenarios { CommandResult, run_command }
import /src/main { bunching, two_flows, with_tool }

test "size prints each queue and each flow" with scenarios {
  stdout = """
    link  priority  flows  link load  wait (us)  size (B)
    a->b  brake         1      60.0%  1,100.000       650
    a->b  video         1      60.0%  4,200.000     2,120

    flow  priority  hops  delay bound (us)
    stop  brake        1         1,103.000
    view  video        1         4,203.000

    """

  with_tool(() => {
    expect run_command("size two.net") == CommandResult { stdout }
    expect run_command("size -", input: two_flows) == CommandResult { stdout }
    expect run_command("size tram.net").exit_code == 0
  })
}

test "size allows for a flow's packets bunching up" with scenarios {
  stdout = """
    link  priority  flows  link load  wait (us)  size (B)
    a->b  brake         1      50.0%    100.000       150
    b->c  brake         1      50.0%    650.000       700

    flow  priority  hops  delay bound (us)
    stop  brake        2         1,300.000

    """

  with_tool(() => {
    expect run_command("size -", input: bunching) == CommandResult { stdout }
  })
}

test "size allows for a link's packets bunching up" with scenarios {
  input = """
    priorities video
    link a -> b rate=8Mbit/s latency=2.5us..102.5us
    link b -> c rate=8Mbit/s latency=10us..30us
    flow film priority=video packet=100B burst=5000B rate=800kbit/s route=a,b,c
    """

  stdout = """
    link  priority  flows  link load  wait (us)  size (B)
    a->b  video         1      10.0%  5,000.000     5,010
    b->c  video         1      10.0%    200.000       300

    flow  priority  hops  delay bound (us)
    film  video        2         5,332.500

    """

  with_tool(() => {
    expect run_command("size -", input) == CommandResult { stdout }
  })
}

test "size allows for more urgent packets bunching up" with scenarios {
  input = """
    priorities brake video
    link cab <-> switch rate=10Mbit/s latency=4us..404us
    link camera -> switch rate=10Mbit/s latency=4us..4000ns
    link switch -> bogie rate=10Mbit/s latency=4us
    flow stop priority=brake packet=100B burst=100B rate=2Mbit/s route=cab,switch,bogie
    flow film priority=video packet=1000B burst=1000B rate=2Mbit/s route=camera,switch,bogie
    flow alarm priority=brake packet=100B burst=100B rate=1Mbit/s route=switch,cab
    """

  stdout = """
    link            priority  flows  link load  wait (us)  size (B)
    cab->switch     brake         1      20.0%     80.000       120
    switch->cab     brake         1      10.0%     80.000       110
    camera->switch  video         1      20.0%    800.000     1,200
    switch->bogie   brake         1      40.0%    976.000       440
    switch->bogie   video         1      40.0%  1,270.000     1,455

    flow   priority  hops  delay bound (us)
    stop   brake        2         1,448.000
    film   video        2         2,078.000
    alarm  brake        1           484.000

    """

  with_tool(() => {
    expect run_command("size -", input) == CommandResult { stdout }
  })
}

test "size gives a described node's queues whole cells, and judges no limit" with scenarios {
  input = """
    priorities brake door video
    link cab -> switch rate=8Mbit/s latency=4us
    node switch cell=128B
    link switch -> bogie rate=8Mbit/s latency=4us
    link switch -> doors rate=8Mbit/s latency=4us
    link switch -> screen rate=8Mbit/s latency=4us
    link doors -> switch rate=8Mbit/s latency=4us
    flow stop priority=brake packet=100B burst=100B rate=80kbit/s route=cab,switch,bogie smallest=100B deadline=1us
    flow release priority=door packet=84B smallest=84B burst=504B rate=32kbit/s route=switch,doors
    flow film priority=video packet=1000B smallest=900B burst=2000B rate=800kbit/s route=switch,screen
    flow sign priority=video packet=200B smallest=84B burst=400B rate=80kbit/s route=switch,screen
    flow closed priority=door packet=100B burst=100B rate=8kbit/s route=doors,switch
    node doors memory=1kB cell=16B
    """

  stdout = """
    link            priority  flows  link load  wait (us)  size (B)
    cab->switch     brake         1       1.0%    100.000       101
    switch->bogie   brake         1       1.0%    100.000       128
    switch->doors   door          1       0.4%    504.000       768
    switch->screen  video         2      11.0%  2,400.000     4,864
    doors->switch   door          1       0.1%    100.000     1,616

    flow     priority  hops  delay bound (us)
    stop     brake        2           208.000
    release  door         1           508.000
    film     video        1         2,404.000
    sign     video        1         2,404.000
    closed   door         1           104.000

    """

  with_tool(() => {
    expect run_command("size -", input) == CommandResult { stdout }
  })
}
