load 100
mesh 200 load
skin 3000 load
pack 400 mesh
ship 50 pack skin
