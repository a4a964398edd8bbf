// The events that the command writes, as trees and as JSON.
import server/scenarios
import ../main { run_table, with_tool }
import ./tables { rare_chain, three_particles, toy, two_branches }

test "an event is drawn as a tree, in the laboratory's frame" with scenarios {
  tree = """
    event 1
    A  m=4  E=5  p=(-3, 0, 0)
    ├─ B  m=2  E=2.5  p=(-1.5, 0, 0)
    │  ├─ c  m=1  E=1.25  p=(-0.75, 0, 0)
    │  └─ c  m=1  E=1.25  p=(-0.75, 0, 0)
    └─ B  m=2  E=2.5  p=(-1.5, 0, 0)
       ├─ c  m=1  E=1.25  p=(-0.75, 0, 0)
       └─ c  m=1  E=1.25  p=(-0.75, 0, 0)
    """
  with_tool(() => { expect run_table(toy, "A -p -3,0,0").stdout == "{tree}\n\n" })
}

test "a tree that's written in several pieces arrives whole" with scenarios {
  var table = "particle g 0\nparticle n0 1\n", tree = "n0  m=1  E=1  p=(0, 0, 0)\n"
  for depth in 1..=300 {
    table.add("particle n{depth} 1\ndecay n{depth - 1} 1 g n{depth}\n")
    margin = "   ".repeat(depth - 1)
    tree.add("{margin}├─ g  m=0  E=0  p=(0, 0, 0)\n")
    tree.add("{margin}└─ n{depth}  m=1  E=1  p=(0, 0, 0)\n")
  }

  with_tool(() => {
    expect run_table(table, "n0 -n 2").stdout == "event 1\n{tree}\nevent 2\n{tree}\n"
  })
}

test "an event is written as a line of JSON" with scenarios {
  line = `{"event":1,"particles":[`
    + `{"id":0,"name":"B","parent":null,"daughters":[1,2],"mass":2,"energy":7,"momentum":[2,4,5]},`
    + `{"id":1,"name":"c","parent":0,"daughters":[],"mass":1,"energy":3.5,"momentum":[1,2,2.5]},`
    + `{"id":2,"name":"c","parent":0,"daughters":[],"mass":1,"energy":3.5,"momentum":[1,2,2.5]}]}`
  with_tool(() => {
    expect run_table(toy, "B -p 2,4,5 -f jsonl").stdout == "{line}\n"
  })
}

test "a channel at its threshold is open, even if a photon gets no energy" with scenarios {
  tree = """
    event 1
    A  m=2  E=2  p=(0, 0, 0)
    ├─ a  m=2  E=2  p=(0, 0, 0)
    └─ gamma  m=0  E=0  p=(0, 0, 0)
    """
  with_tool(() => {
    result = run_table("particle A 2\nparticle a 2\nparticle gamma 0\ndecay A 1 a gamma", "A")
    expect result.exit_code == 0 and result.stdout == "{tree}\n\n"
  })
}

test "with a lifetime line, JSON has each particle's origin and proper time" with scenarios {
  table = "lifetime A 0\n{two_branches}\nlifetime a 7800  # stable, so unused"
  line = `{"event":1,"particles":[`
    + `{"id":0,"name":"A","parent":null,"daughters":[1,2],"mass":10,"energy":10.677078252031311,`
    + `"momentum":[1,-2,3],`
    + `"origin":[0,0,0,0],"lived":0},`
    + `{"id":1,"name":"K","parent":0,"daughters":[3,4],"mass":3,"energy":3.739186541389569,`
    + `"momentum":[-1.7903081279687179,0.8356536275140136,-1.0382657718815063],`
    + `"origin":[0,0,0,0],"lived":0},`
    + `{"id":2,"name":"R","parent":0,"daughters":[5,6],"mass":4,"energy":6.937891710641743,`
    + `"momentum":[2.790308127968718,-2.835653627514014,4.038265771881506],`
    + `"origin":[0,0,0,0],"lived":0},`
    + `{"id":3,"name":"b","parent":1,"daughters":[],"mass":0.5,"energy":1.1128029118250076,`
    + `"momentum":[-0.03978886030574136,-0.9287516443154312,-0.35237416242279807],`
    + `"origin":[0,0,0,0],"lived":null},`
    + `{"id":4,"name":"b","parent":1,"daughters":[],"mass":0.5,"energy":2.6263836295645615,`
    + `"momentum":[-1.7505192676629768,1.764405271829445,-0.6858916094587084],`
    + `"origin":[0,0,0,0],"lived":null},`
    + `{"id":5,"name":"a","parent":2,"daughters":[],"mass":1,"energy":4.2490176921065546,`
    + `"momentum":[2.3044380850508075,-0.4736807846968576,3.3940157592755584],`
    + `"origin":[0,0,0,0],"lived":null},`
    + `{"id":6,"name":"a","parent":2,"daughters":[],"mass":1,"energy":2.6888740185351887,`
    + `"momentum":[0.48587004291791025,-2.3619728428171562,0.6442500126059478],`
    + `"origin":[0,0,0,0],"lived":null}]}`
  with_tool(() => {
    result = run_table(table, "A -p 1,-2,3 -n 1 -s 1 -f jsonl")
    expect result.exit_code == 0 and result.stdout == "{line}\n"
  })
}

test "a tree marks a particle that escaped, and leaves out its daughters" with scenarios {
  table = "{two_branches}\nlifetime K 1e25"
  trees = """
    event 1
    A  m=10  E=11.180339887498949  p=(0, 0, 5)  origin=(0, 0, 0, 0)  lived=0
    ├─ K  m=3  E=4.938844628824883  p=(3.4511940969926904, 0.6643277752204253, 1.7435923203621573)  origin=(0, 0, 0, 0)  escaped
    └─ R  m=4  E=6.241495258674065  p=(-3.4511940969926904, -0.6643277752204253, 3.2564076796378423)  origin=(0, 0, 0, 0)  lived=0
       ├─ a  m=1  E=4.887856270200063  p=(-3.985306903626973, -0.26459077199416514, 2.6340955801589274)  origin=(0, 0, 0, 0)
       └─ a  m=1  E=1.353638988474001  p=(0.5341128066342828, -0.3997370032262601, 0.6223120994789145)  origin=(0, 0, 0, 0)

    event 2
    A  m=10  E=11.180339887498949  p=(0, 0, 5)  origin=(0, 0, 0, 0)  lived=0
    ├─ K  m=3  E=6.014321941805589  p=(1.7797930086393154, -2.6067050841923947, 4.14843270044583)  origin=(0, 0, 0, 0)  escaped
    └─ R  m=4  E=5.16601794569336  p=(-1.7797930086393154, 2.6067050841923947, 0.8515672995541703)  origin=(0, 0, 0, 0)  lived=0
       ├─ a  m=1  E=3.6000577371398848  p=(-1.5464559912735734, 2.354256785886269, 2.00658031583669)  origin=(0, 0, 0, 0)
       └─ a  m=1  E=1.5659602085534752  p=(-0.2333370173657418, 0.25244829830612525, -1.15501301628252)  origin=(0, 0, 0, 0)
    """
  with_tool(() => {
    result = run_table(table, "A -p 0,0,5 -n 2 -s 7 --detector 1000,3000")
    expect result.exit_code == 0 and result.stdout == "{trees}\n\n"
  })
}

test "JSON says whether each particle escaped, and its ids are still positions" with scenarios {
  table = "{two_branches}\nlifetime K 1e25"
  line = `{"event":1,"particles":[`
    + `{"id":0,"name":"A","parent":null,"daughters":[1,2],"mass":10,"energy":11.180339887498949,`
    + `"momentum":[0,0,5],`
    + `"origin":[0,0,0,0],"lived":0,"escaped":false},`
    + `{"id":1,"name":"K","parent":0,"daughters":[],"mass":3,"energy":4.938844628824883,`
    + `"momentum":[3.4511940969926904,0.6643277752204253,1.7435923203621573],`
    + `"origin":[0,0,0,0],"lived":null,"escaped":true},`
    + `{"id":2,"name":"R","parent":0,"daughters":[3,4],"mass":4,"energy":6.241495258674065,`
    + `"momentum":[-3.4511940969926904,-0.6643277752204253,3.2564076796378423],`
    + `"origin":[0,0,0,0],"lived":0,"escaped":false},`
    + `{"id":3,"name":"a","parent":2,"daughters":[],"mass":1,"energy":4.887856270200063,`
    + `"momentum":[-3.985306903626973,-0.26459077199416514,2.6340955801589274],`
    + `"origin":[0,0,0,0],"lived":null,"escaped":false},`
    + `{"id":4,"name":"a","parent":2,"daughters":[],"mass":1,"energy":1.353638988474001,`
    + `"momentum":[0.5341128066342828,-0.3997370032262601,0.6223120994789145],`
    + `"origin":[0,0,0,0],"lived":null,"escaped":false}]}`
  with_tool(() => {
    result = run_table(table, "A -p 0,0,5 -n 1 -s 7 --detector 1000,3000 -f jsonl")
    expect result.exit_code == 0 and result.stdout == "{line}\n"
  })
}

test "a whole chain can be forced, and its daughters are in the table's order" with scenarios {
  trees = """
    event 1
    A  m=10  E=11.180339887498949  p=(0, 0, 5)
    ├─ K  m=3  E=4.938844628824883  p=(3.4511940969926904, 0.6643277752204253, 1.7435923203621573)
    │  ├─ a  m=1  E=4.2049745046317275  p=(3.794509769929885, 0.35597939036279447, 1.4685996269053139)
    │  └─ b  m=0.5  E=0.7338701241931557  p=(-0.3433156729371948, 0.30834838485763083, 0.2749926934568431)
    └─ R  m=4  E=6.241495258674065  p=(-3.4511940969926904, -0.6643277752204253, 3.2564076796378423)
       ├─ K  m=3  E=5.598541778019149  p=(-3.6553807733401102, -0.4843282884293027, 2.9575813684746546)
       │  ├─ a  m=1  E=1.3145462284698446  p=(0.008596087643887973, -0.2859681927999426, 0.8038532744028891)
       │  └─ b  m=0.5  E=4.283995549549304  p=(-3.6639768609839987, -0.19836009562936008, 2.1537280940717656)
       └─ b  m=0.5  E=0.6429534806549162  p=(0.20418667634741938, -0.17999948679112263, 0.2988263111631879)

    event 2
    A  m=10  E=11.180339887498949  p=(0, 0, 5)
    ├─ K  m=3  E=6.014321941805589  p=(1.7797930086393154, -2.6067050841923947, 4.14843270044583)
    │  ├─ a  m=1  E=4.002762421911155  p=(0.7186559741870251, -2.8452672750490167, 2.5318164883270065)
    │  └─ b  m=0.5  E=2.011559519894434  p=(1.0611370344522904, 0.2385621908566219, 1.6166162121188234)
    └─ R  m=4  E=5.16601794569336  p=(-1.7797930086393154, 2.6067050841923947, 0.8515672995541703)
       ├─ K  m=3  E=4.4394142886474866  p=(-1.6630697263331662, 2.4747196861581817, 1.3484660865378655)
       │  ├─ a  m=1  E=1.8526729673858993  p=(-1.5030094347235001, 0.4022057979550626, -0.10765806660882216)
       │  └─ b  m=0.5  E=2.5867413212615866  p=(-0.16006029160966606, 2.072513888203119, 1.4561241531466877)
       └─ b  m=0.5  E=0.726603657045874  p=(-0.11672328230614915, 0.13198539803421305, -0.4968987869836951)
    """
  with_tool(() => {
    result = run_table(
      rare_chain,
      "A -p 0,0,5 -n 2 -s 7 --force 'A -> R K' --force 'R -> K b' --force 'K -> a b'",
    )
    expect result.exit_code == 0 and result.stdout == "{trees}\n\n"
  })
}

test "a forced decay has its proper time, and avoids the dead end of another" with scenarios {
  table = """
    {three_particles}
    particle S 1.5
    decay A 3 a S
    decay A 1 a b
    decay S 1 a a
    lifetime A 0.455
    """
  line = `{"event":1,"particles":[`
    + `{"id":0,"name":"A","parent":null,"daughters":[1,2],"mass":5,"energy":7.0710678118654755,`
    + `"momentum":[0,0,5],`
    + `"origin":[0,0,0,0],"lived":0.03797861563012607},`
    + `{"id":1,"name":"a","parent":0,"daughters":[],"mass":1,"energy":1.8672601511076194,`
    + `"momentum":[-1.2112439160746546,0.9084756885182443,0.4407046301752302],`
    + `"origin":[0.0537098733042791,0,0,0.03797861563012607],"lived":null},`
    + `{"id":2,"name":"b","parent":0,"daughters":[],"mass":2,"energy":5.203807660757856,`
    + `"momentum":[1.2112439160746546,-0.9084756885182443,4.55929536982477],`
    + `"origin":[0.0537098733042791,0,0,0.03797861563012607],"lived":null}]}`
  with_tool(() => {
    result = run_table(table, "A -p 0,0,5 -n 1 -s 1 --force 'A -> a b' -f jsonl")
    expect result.exit_code == 0 and result.stdout == "{line}\n"
  })
}
