fn main() { Console.print("SUNDAES DOWN THE COUNTER") }
