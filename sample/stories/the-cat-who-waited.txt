# The Cat Who Waited
Old Mrs Pim had a cat called Button. Every day Button sat at the window and waited for the children to come home from school.

In the summer the school was closed, and no children came. Button did not understand. He sat there all day, and he would not eat.

So one morning the old woman opened the window and put a cake on the table. Soon a boy stopped in the street. Then two girls came, and then five more.

Now Mrs Pim makes a cake every day, and the cat is never alone.
