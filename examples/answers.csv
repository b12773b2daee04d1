student,puzzle,order
Ana,average-42bf64,E A C B D
Ben,average-42bf64,A E C B D
Cy,average-42bf64,E C B A D
Dee,average-42bf64,E A D C B
Ana,evens-4e22e6,K F I B A G C J E D H L
Ben,evens-4e22e6,K I F B A J C G E D L H
