# Market Day
On market day, Lena goes to town with six eggs. She wants to buy a blue hat.

She gives the eggs to the baker, and the baker gives her a bag of flour. She gives the flour to a woman with many children, and the woman gives her a book. She gives the book to a boy, and the boy gives her a little brown dog.

At last Lena comes to the man with the hats. "I will take that dog for the blue one," he says.

She looks at the hat. She looks at the dog. Then she walks home in the rain with nothing on her head, and she is very happy.
