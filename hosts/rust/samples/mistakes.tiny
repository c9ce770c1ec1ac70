let width = 4
let area = (width + 1 * height;
while area < 100 {
  print(width area);
  let = area * 2;
