reel R length 100m width 1000mm
defect D on R along 58m..63m across 300mm..350mm wrinkle
slit R 40m into waste 100mm, A rest
cut R 50m into B
