// Says what's wrong with a find, a row or a tree, in a sentence for the curator.
pub data Mistake { message: Text }
