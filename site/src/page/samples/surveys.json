{"by_scene":[["islands",{"latest":{"subject":{"demand":{"cities":["alder","brae","corra","dunlin","esker","farrow","gannet","halden","ivel","juniper","kestrel","larkin"],"pace":"busy"},"fibers":[{"first":"alder","second":"brae"},{"first":"alder","second":"juniper"},{"first":"alder","second":"kestrel"},{"first":"brae","second":"corra"},{"first":"corra","second":"dunlin"},{"first":"corra","second":"larkin"},{"first":"dunlin","second":"esker"},{"first":"esker","second":"farrow"},{"first":"esker","second":"gannet"},{"first":"farrow","second":"halden"},{"first":"farrow","second":"larkin"},{"first":"gannet","second":"halden"},{"first":"halden","second":"ivel"},{"first":"ivel","second":"juniper"},{"first":"ivel","second":"larkin"},{"first":"kestrel","second":"larkin"}],"converters":["ivel"],"beams":[{"from":"kestrel","to":"larkin","hops":[{"from":"kestrel","to":"larkin","color":"violet"}]}]},"with_retuning":{"at_once":4513,"by_retuning":335,"mismatched":73,"full":79,"no_route":0,"by_fiber":[[{"first":"kestrel","second":"larkin"},12],[{"first":"alder","second":"brae"},7],[{"first":"brae","second":"corra"},7],[{"first":"corra","second":"dunlin"},6],[{"first":"alder","second":"kestrel"},4],[{"first":"halden","second":"ivel"},2],[{"first":"alder","second":"juniper"},9],[{"first":"ivel","second":"juniper"},13],[{"first":"ivel","second":"larkin"},2],[{"first":"dunlin","second":"esker"},5],[{"first":"farrow","second":"larkin"},6],[{"first":"corra","second":"larkin"},5],[{"first":"farrow","second":"halden"},1]],"by_city":[["farrow",5],["alder",13],["brae",2],["larkin",1],["esker",6],["corra",6],["halden",3],["gannet",1],["kestrel",1]]},"without_retuning":{"at_once":4715,"by_retuning":0,"mismatched":276,"full":9,"no_route":0,"by_fiber":[[{"first":"corra","second":"larkin"},1],[{"first":"farrow","second":"larkin"},2],[{"first":"ivel","second":"larkin"},1],[{"first":"brae","second":"corra"},1],[{"first":"corra","second":"dunlin"},2],[{"first":"ivel","second":"juniper"},2]],"by_city":[["alder",31],["corra",47],["farrow",15],["halden",20],["larkin",51],["juniper",13],["esker",16],["dunlin",14],["kestrel",11],["brae",9]]}},"is_open":true}]]}