{"worlds":[["islands",{"cities":["alder","brae","corra","dunlin","esker","farrow","gannet","halden","ivel","juniper","kestrel","larkin"],"fibers":[{"first":"alder","second":"brae"},{"first":"brae","second":"corra"},{"first":"corra","second":"dunlin"},{"first":"dunlin","second":"esker"},{"first":"alder","second":"juniper"},{"first":"ivel","second":"juniper"},{"first":"halden","second":"ivel"},{"first":"gannet","second":"halden"},{"first":"esker","second":"gannet"},{"first":"alder","second":"kestrel"},{"first":"kestrel","second":"larkin"},{"first":"farrow","second":"larkin"},{"first":"esker","second":"farrow"},{"first":"corra","second":"larkin"},{"first":"ivel","second":"larkin"},{"first":"farrow","second":"halden"}],"converters":["ivel"],"calls":[{"beam":{"from":"kestrel","to":"farrow","hops":[{"from":"kestrel","to":"larkin","color":"red"},{"from":"larkin","to":"farrow","color":"red"}]},"will_end":true,"is_yours":false},{"beam":{"from":"halden","to":"dunlin","hops":[{"from":"halden","to":"ivel","color":"orange"},{"from":"ivel","to":"juniper","color":"orange"},{"from":"juniper","to":"alder","color":"orange"},{"from":"alder","to":"brae","color":"orange"},{"from":"brae","to":"corra","color":"orange"},{"from":"corra","to":"dunlin","color":"orange"}]},"will_end":true,"is_yours":false},{"beam":{"from":"esker","to":"ivel","hops":[{"from":"esker","to":"gannet","color":"violet"},{"from":"gannet","to":"halden","color":"violet"},{"from":"halden","to":"ivel","color":"violet"}]},"will_end":true,"is_yours":false},{"beam":{"from":"ivel","to":"kestrel","hops":[{"from":"ivel","to":"juniper","color":"yellow"},{"from":"juniper","to":"alder","color":"yellow"},{"from":"alder","to":"kestrel","color":"yellow"}]},"will_end":true,"is_yours":false},{"beam":{"from":"corra","to":"dunlin","hops":[{"from":"corra","to":"dunlin","color":"cyan"}]},"will_end":true,"is_yours":false},{"beam":{"from":"corra","to":"dunlin","hops":[{"from":"corra","to":"dunlin","color":"yellow"}]},"will_end":true,"is_yours":false},{"beam":{"from":"larkin","to":"ivel","hops":[{"from":"larkin","to":"ivel","color":"orange"}]},"will_end":true,"is_yours":false},{"beam":{"from":"larkin","to":"juniper","hops":[{"from":"larkin","to":"ivel","color":"red"},{"from":"ivel","to":"juniper","color":"red"}]},"will_end":true,"is_yours":false},{"beam":{"from":"halden","to":"dunlin","hops":[{"from":"halden","to":"gannet","color":"cyan"},{"from":"gannet","to":"esker","color":"cyan"},{"from":"esker","to":"dunlin","color":"cyan"}]},"will_end":true,"is_yours":false},{"beam":{"from":"halden","to":"esker","hops":[{"from":"halden","to":"gannet","color":"orange"},{"from":"gannet","to":"esker","color":"orange"}]},"will_end":true,"is_yours":false},{"beam":{"from":"kestrel","to":"gannet","hops":[{"from":"kestrel","to":"larkin","color":"green"},{"from":"larkin","to":"ivel","color":"green"},{"from":"ivel","to":"halden","color":"green"},{"from":"halden","to":"gannet","color":"green"}]},"will_end":true,"is_yours":false},{"beam":{"from":"larkin","to":"ivel","hops":[{"from":"larkin","to":"ivel","color":"violet"}]},"will_end":true,"is_yours":false},{"beam":{"from":"larkin","to":"gannet","hops":[{"from":"larkin","to":"farrow","color":"green"},{"from":"farrow","to":"esker","color":"green"},{"from":"esker","to":"gannet","color":"green"}]},"will_end":true,"is_yours":false},{"beam":{"from":"corra","to":"larkin","hops":[{"from":"corra","to":"larkin","color":"green"}]},"will_end":true,"is_yours":false},{"beam":{"from":"gannet","to":"alder","hops":[{"from":"gannet","to":"esker","color":"yellow"},{"from":"esker","to":"farrow","color":"yellow"},{"from":"farrow","to":"larkin","color":"yellow"},{"from":"larkin","to":"corra","color":"yellow"},{"from":"corra","to":"brae","color":"yellow"},{"from":"brae","to":"alder","color":"yellow"}]},"will_end":true,"is_yours":false},{"beam":{"from":"dunlin","to":"gannet","hops":[{"from":"dunlin","to":"esker","color":"blue"},{"from":"esker","to":"gannet","color":"blue"}]},"will_end":true,"is_yours":false},{"beam":{"from":"alder","to":"farrow","hops":[{"from":"alder","to":"kestrel","color":"blue"},{"from":"kestrel","to":"larkin","color":"blue"},{"from":"larkin","to":"farrow","color":"blue"}]},"will_end":true,"is_yours":false},{"beam":{"from":"ivel","to":"gannet","hops":[{"from":"ivel","to":"halden","color":"blue"},{"from":"halden","to":"gannet","color":"blue"}]},"will_end":true,"is_yours":false},{"beam":{"from":"larkin","to":"dunlin","hops":[{"from":"larkin","to":"corra","color":"red"},{"from":"corra","to":"dunlin","color":"red"}]},"will_end":true,"is_yours":false},{"beam":{"from":"dunlin","to":"gannet","hops":[{"from":"dunlin","to":"esker","color":"red"},{"from":"esker","to":"gannet","color":"red"}]},"will_end":true,"is_yours":false},{"beam":{"from":"esker","to":"juniper","hops":[{"from":"esker","to":"dunlin","color":"violet"},{"from":"dunlin","to":"corra","color":"violet"},{"from":"corra","to":"brae","color":"violet"},{"from":"brae","to":"alder","color":"violet"},{"from":"alder","to":"juniper","color":"violet"}]},"will_end":true,"is_yours":false},{"beam":{"from":"corra","to":"kestrel","hops":[{"from":"corra","to":"larkin","color":"orange"},{"from":"larkin","to":"kestrel","color":"orange"}]},"will_end":true,"is_yours":false},{"beam":{"from":"larkin","to":"farrow","hops":[{"from":"larkin","to":"farrow","color":"cyan"}]},"will_end":true,"is_yours":false},{"beam":{"from":"kestrel","to":"larkin","hops":[{"from":"kestrel","to":"larkin","color":"violet"}]},"will_end":false,"is_yours":true}],"glass":380,"tally":{"connected":0,"retuned":0,"refused":0},"pace":"off","may_retune":true}]],"restarts":[["islands",1]]}