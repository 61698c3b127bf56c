{"last_played":"Rush Hour","plans":{"First Train":[{"center":{"x":13,"y":16},"turns":3,"hinge":{"pivot":{"x":-1,"y":2},"heading":0}},{"center":{"x":38,"y":31},"turns":1,"hinge":{"pivot":{"x":0,"y":-2},"heading":0}},{"center":{"x":59,"y":15},"turns":0,"hinge":{"pivot":{"x":0,"y":4},"heading":0}}],"Turn About":[{"center":{"x":13,"y":27},"turns":2,"hinge":{"pivot":{"x":1,"y":2},"heading":0}},{"center":{"x":37,"y":22},"turns":0,"hinge":{"pivot":{"x":1,"y":-4},"heading":0}},{"center":{"x":60,"y":30},"turns":3,"hinge":{"pivot":{"x":0,"y":0},"heading":0}}],"Good Neighbors":[{"center":{"x":15,"y":15},"turns":1,"hinge":{"pivot":{"x":1,"y":2},"heading":21}},{"center":{"x":21,"y":33},"turns":3,"hinge":{"pivot":{"x":1,"y":-3},"heading":0}},{"center":{"x":51,"y":15},"turns":2,"hinge":{"pivot":{"x":1,"y":3},"heading":0}},{"center":{"x":57,"y":32},"turns":1,"hinge":{"pivot":{"x":-1,"y":2},"heading":4}}],"Lamplighter":[{"center":{"x":22,"y":18},"turns":2,"hinge":{"pivot":{"x":-1,"y":-2},"heading":2}},{"center":{"x":50,"y":28},"turns":2,"hinge":{"pivot":{"x":0,"y":4},"heading":22}}],"Elbow Room":[{"center":{"x":17,"y":22},"turns":3,"hinge":{"pivot":{"x":-1,"y":-4},"heading":4}},{"center":{"x":38,"y":21},"turns":1,"hinge":{"pivot":{"x":-1,"y":3},"heading":0}},{"center":{"x":55,"y":22},"turns":1,"hinge":{"pivot":{"x":1,"y":1},"heading":2}}],"The Slant":[{"center":{"x":12,"y":24},"turns":1,"hinge":{"pivot":{"x":0,"y":-3},"heading":1}},{"center":{"x":36,"y":30},"turns":0,"hinge":{"pivot":{"x":0,"y":0},"heading":22}},{"center":{"x":57,"y":12},"turns":3,"hinge":{"pivot":{"x":-1,"y":-1},"heading":0}}],"Lantern Row":[{"center":{"x":14,"y":27},"turns":2,"hinge":{"pivot":{"x":-1,"y":-1},"heading":6}},{"center":{"x":24,"y":14},"turns":1,"hinge":{"pivot":{"x":-1,"y":0},"heading":2}},{"center":{"x":32,"y":28},"turns":1,"hinge":{"pivot":{"x":0,"y":3},"heading":4}},{"center":{"x":44,"y":19},"turns":1,"hinge":{"pivot":{"x":0,"y":-2},"heading":23}},{"center":{"x":61,"y":23},"turns":3,"hinge":{"pivot":{"x":0,"y":1},"heading":2}}],"Rush Hour":[{"center":{"x":13,"y":20},"turns":0,"hinge":{"pivot":{"x":-1,"y":-2},"heading":0}},{"center":{"x":18,"y":34},"turns":2,"hinge":{"pivot":{"x":1,"y":-2},"heading":20}},{"center":{"x":34,"y":17},"turns":1,"hinge":{"pivot":{"x":1,"y":-2},"heading":4}},{"center":{"x":42,"y":30},"turns":2,"hinge":{"pivot":{"x":1,"y":0},"heading":0}},{"center":{"x":54,"y":17},"turns":3,"hinge":{"pivot":{"x":1,"y":-2},"heading":21}},{"center":{"x":62,"y":28},"turns":3,"hinge":{"pivot":{"x":1,"y":4},"heading":2}}]},"cleared":["First Train","Turn About","Good Neighbors","Lamplighter","Elbow Room","The Slant","Lantern Row","Rush Hour"]}
