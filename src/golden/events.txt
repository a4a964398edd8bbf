event 1
A  m=5.3  E=30.546521896936156  p=(1, -2, 30)
├─ e  m=0.000511  E=16.078988145411113  p=(-0.5414754408408611, -0.2299974529366654, 16.06822221148808)
├─ B  m=1.9  E=11.765808981244636  p=(0.38729980913379475, -1.5876485041587705, 11.495809326368642)
│  ├─ d  m=0.14  E=4.7264457954352554  p=(-0.27528879366443615, -1.1674048442421756, 4.569581147863586)
│  ├─ d  m=0.14  E=6.572250435916564  p=(0.48362068518418333, -0.525273513165448, 6.531850776130321)
│  └─ d  m=0.14  E=0.4671127498928181  p=(0.17896791761404768, 0.10502985324885272, 0.3943774023747384)
└─ g  m=0  E=2.7017247702804097  p=(1.1541756317070662, -0.18235404290456425, 2.4359684621432782)

event 2
A  m=5.3  E=30.546521896936156  p=(1, -2, 30)
├─ d  m=0.14  E=0.28400668385249545  p=(0.12056812791620955, -0.08712674281470653, 0.1973120718308229)
├─ C  m=0.28  E=4.628138315100368  p=(-0.5094968168271548, -1.5101645720198418, 4.336021243347315)
│  ├─ d  m=0.14  E=2.314069157550184  p=(-0.2547484084135774, -0.7550822860099209, 2.1680106216736577)
│  └─ d  m=0.14  E=2.314069157550184  p=(-0.2547484084135774, -0.7550822860099209, 2.1680106216736577)
├─ d  m=0.14  E=2.1672827658786535  p=(0.17859676536339997, -0.10852949499976389, 2.1526353921162436)
├─ B  m=1.9  E=18.701364390433735  p=(1.0814084095504892, -0.6153373317845214, 18.562945506671312)
│  ├─ g  m=0  E=1.9266521724785974  p=(0.10336969941379727, -0.1437404323828445, 1.9184999314719804)
│  ├─ C  m=0.28  E=11.199456662667993  p=(0.7637796754354309, -0.2737905127476542, 11.166517312998696)
│  │  ├─ d  m=0.14  E=5.5997283313339965  p=(0.38188983771771545, -0.1368952563738271, 5.583258656499348)
│  │  └─ d  m=0.14  E=5.5997283313339965  p=(0.38188983771771545, -0.1368952563738271, 5.583258656499348)
│  ├─ e  m=0.000511  E=2.274909771010181  p=(0.01657076967588017, -0.563730092324405, 2.203893826325774)
│  └─ g  m=0  E=3.3003457842769617  p=(0.19768826502538087, 0.36592370567038224, 3.274034435874862)
└─ d  m=0.14  E=4.765729741670907  p=(0.1289235139970561, 0.3211581416188332, 4.751085786034308)

event 3
A  m=5.3  E=30.546521896936156  p=(1, -2, 30)
├─ B  m=1.9  E=12.800097474346453  p=(0.2348876073934816, -2.982972821778235, 12.29956081773637)
│  ├─ d  m=0.14  E=0.637404576127833  p=(-0.2001558269225065, -0.06239290066468095, 0.5854309221114967)
│  ├─ d  m=0.14  E=4.2218944111373515  p=(0.40796528279188476, -1.5912113344546925, 3.886695670609195)
│  └─ d  m=0.14  E=7.940798487081269  p=(0.02707815152410338, -1.329368586658862, 7.82743422501568)
└─ C  m=0.28  E=17.746424422589705  p=(0.7651123926065184, 0.982972821778235, 17.700439182263633)
   ├─ g  m=0  E=0.03014720726907863  p=(-0.007038040341770609, 0.009304185443241185, 0.02779842131327201)
   └─ g  m=0  E=17.71627721532063  p=(0.772150432948289, 0.9736686363349938, 17.67264076095036)

